profile conveyor  speed.kp    within   1.4..1.6
profile conveyor  speed.ki    nearest  0.125

AX-1001 uses conveyor
AX-1002 uses conveyor

# serial  gain        format  value
AX-1001   speed.ki    Q1.15   0x0CCD  # in place of the profile's
AX-1001   current.kp  Q8.8    12.25
AX-1003   speed.kp    Q16.16  2
