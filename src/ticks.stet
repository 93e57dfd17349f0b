// The game's time is counted in ticks. No rule reads a clock.

pub const per_second = 10
pub const length = 1s / per_second
