// The quantities that come in from outside. Their upper bounds are far beyond any real trap.

// The time from one cleaning to the next.
pub const max_interval = 3_650
pub type Interval = Int where 1 <= it <= max_interval

pub type DepthMm = Int where 1 <= it <= 20_000
