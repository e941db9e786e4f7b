// Simulated time, in whole seconds. These are plain Ints because Moment and Duration clamp at the
// ends of their ranges, and a clamped deadline would let a node forget too early.

// Seconds since the start of the simulation. A slow clock can read less than zero.
pub type Time = Int

pub const minute = 60
pub const hour = 60 * minute
pub const day = 24 * hour

// This is far beyond any real use, and keeps sums and products of spans well inside an Int.
pub const max_span = 100_000 * day

pub type Span = Int where 0 <= it <= max_span
