// The thrusters that unload the wheels, and their fuel.

// In µN·m·s.
pub type Fuel = Int where 0 <= it <= 1_000_000_000

pub const starting_fuel = 100_000_000
