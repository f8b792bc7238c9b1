// The arithmetic that every drawing shares. A frame depends only on the time, so nothing is
// stepped.
import ../rules/easing { ramp }

// The photograph's size, in the units that everything is drawn in.
pub const frame_width = 1200.0
pub const frame_height = 720.0
pub const quay_y = 585.0

// How solid something is while it dissolves into another. The new is whole before the old fades.
pub fn dissolve(share: F64) -> F64 { ramp(share, 0.0, 0.5) }

pub fn fraction(value: F64) -> F64 { value - value.floor() }

// Gives a number from 0 to 1 that looks random, and is always the same for the same arguments.
pub fn scatter(index: Int, salt: Int) -> F64 {
  fraction((F64(index % 4999) * 12.9898 + F64(salt % 997) * 78.233).sin() * 43_758.5453)
}

// Swings between -1 and 1, once for each whole turn.
pub fn wave(turns: F64) -> F64 { (fraction(turns) * 360.0).to_radians().sin() }
