// The arithmetic of catch per trap-night.

// The most insects of one species that a check can count.
pub const max_count = 1_000_000

// Insects per trap-night, as a catch or as a threshold.
pub type Thousandths = Decimal(3)
pub type Rate = Thousandths where 0 <= it <= 1_000_000
