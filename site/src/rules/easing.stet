// Going by degrees from one number to another.

pub fn blend(from: F64, to: F64, amount: F64) -> F64 { from + (to - from) * amount }

// Eases from 0 to 1 as `value` goes from `start` to `end`.
pub fn ramp(value: F64, start: F64, end: F64) -> F64 {
  along = ((value - start) / (end - start)).clamp(0.0, 1.0)
  along * along * (3.0 - 2.0 * along)
}

expect [ramp(1.0, 2.0, 4.0), ramp(3.0, 2.0, 4.0), ramp(9.0, 2.0, 4.0)] == [0.0, 0.5, 1.0]
