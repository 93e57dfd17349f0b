// The game's time is counted in ticks. No rule reads a clock.

pub const per_second = 10
pub const length = 1s / per_second

// These return whole seconds, rounded down and rounded up.
pub fn seconds(count: Int) -> Int { count / per_second }
pub fn seconds_up(count: Int) -> Int { count.ceil_div(per_second) }

// A tick is a tenth of a second, so this rounds nothing away.
pub fn exact_seconds(count: Size) -> Text { "{count / per_second}.{count % per_second}" }

expect exact_seconds(299) == "29.9" and length == 100ms
