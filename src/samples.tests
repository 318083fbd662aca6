// Values that the tests of several modules share.
import ./fixed { Fixed, Format }

// `raw` in the signed format Qm.n.
pub fn q(m: Int, n: Int, raw: i128) -> Fixed { in_format(true, m, n, raw) }

// `raw` in the unsigned format UQm.n.
pub fn uq(m: Int, n: Int, raw: i128) -> Fixed { in_format(false, m, n, raw) }

fn in_format(is_signed: Bool, m: Int, n: Int, raw: i128) -> Fixed {
  format = Format.from_bits(is_signed, m, n) else panic("the test names a bad format")
  Fixed.from_raw(format, raw) else panic("the test's value is outside its format")
}
