// The dialogue's quantities. They're exact decimals, so no verdict depends on a float's rounding.
// The ranges are for what the installer types, and are far beyond any building.

// Pressure is in metres too, as a head of water.
pub type Metres = Decimal(3)

pub type Distance = Metres where 0 <= it <= 1_000
