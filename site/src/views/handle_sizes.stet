// How large the handles are drawn. The holes that they show through in the red marks go by this
// too.

// A circle, and the width of the line round it. Half of that line lies outside the radius.
pub data Dot { radius: F64, outline: F64 }

pub fn Dot.outer_radius(self) -> F64 { @radius + @outline / 2.0 }

pub const corner_dot = Dot { radius: 13.0, outline: 5.0 }
pub const seam_ring = Dot { radius: 26.0, outline: 11.0 }
pub const peg_ring = Dot { radius: 28.0, outline: 11.0 }

// The middle of a fan, which has the section's number.
pub const pivot = Dot { radius: 46.0, outline: 8.0 }

pub const arrowhead_outline = 6.0
