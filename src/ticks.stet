// The simulation moves in ticks. In each one people take a step, every gate reads its beams once,
// and the panels swing a little.
pub const ms_per_tick = 20
pub const ticks_per_second = 1000 / ms_per_tick
