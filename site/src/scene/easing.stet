pub fn mix(from: F64, to: F64, amount: F64) -> F64 { from + (to - from) * amount }

// How far a value has come from `start` to `end`, from 0 to 1.
pub fn phase(value: F64, start: F64, end: F64) -> F64 {
  ((value - start) / (end - start)).clamp(0.0, 1.0)
}

// Starts and ends gently.
pub fn ease(amount: F64) -> F64 { amount * amount * (3.0 - 2.0 * amount) }
