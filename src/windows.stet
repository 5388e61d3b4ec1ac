// Time in a recording, whose sound is measured in windows of a tenth of a second.

// A time in a recording. Its last place is one window, so `units` counts windows.
pub type Seconds = Decimal(1)

// A length of time that's at least one window.
pub type Span = Seconds where it > 0

pub const windows_per_second = Seconds(1).units

// Turns a count of windows, which needn't be whole, into a time that a log's can be compared with.
pub fn in_seconds(window_count: F64) -> F64 { window_count / F64(windows_per_second) }
