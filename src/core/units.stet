// The quantities that come in from outside. Their upper bounds are far beyond any real trap.
import time

// The time from one cleaning to the next.
pub const max_interval = 3_650
pub type Interval = Int where 1 <= it <= max_interval

pub type DepthMm = Int where 1 <= it <= 20_000
pub type LayerMm = Int where 0 <= it <= 20_000
pub type Liters = Int where 0 <= it <= 1_000_000

// The lower bound catches a mistyped year, which would look like centuries without buildup.
pub type RecordDate = time.Date where it.year >= 2000, "must be in 2000 or later"

pub type Note = Text where it.char_count() <= 2_000, "must be at most 2,000 characters"
