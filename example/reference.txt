# serial  gain        format  value
AX-1001   speed.kp    Q16.16  1.5
AX-1001   speed.ki    Q1.15   0x0CCD  # as near to 0.1 as Q1.15 gets
AX-1001   current.kp  Q8.8    12.25
AX-1002   speed.kp    Q16.16  1.5
AX-1002   speed.ki    UQ0.8   0.125
AX-1003   speed.kp    Q16.16  2
