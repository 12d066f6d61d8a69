// Each part runs from 0 to 1.
pub data Color { red: F64, green: F64, blue: F64 }
pub Color is vector

pub fn rgb(red: F64, green: F64, blue: F64) -> Color { Color { red, green, blue } }

pub fn Color.mix(self, other: Color, amount: F64) -> Color { self + (other - self) * amount }

// Eases from 0 at `from` to 1 at `to`.
pub fn ramp(from: F64, to: F64, value: F64) -> F64 {
  t = ((value - from) / (to - from)).clamp(0.0, 1.0)
  t * t * (3.0 - 2.0 * t)
}
