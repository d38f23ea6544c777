// The game's clock counts in ticks.

pub const ticks_per_second = 10
