// The dialogue's quantities. They're exact decimals, so no verdict depends on a float's rounding.

pub type Metres = Decimal(3)  // Pressure is in metres too, as a head of water.
pub type Length = Metres where it >= 0
pub type Millimetres = Decimal(2)
pub type Flow = Decimal(2)      // litres a minute
pub type Gradient = Decimal(3)  // metres of head that are lost in 100 m of pipe
pub type Pesos = Decimal(2)

// These are for what the installer types, and go far beyond any building.
pub type Distance = Metres where 0 <= it <= 1_000
pub type Bore = Millimetres where 0 < it <= 1_000
pub type Demand = Flow where 0 < it <= 10_000
pub type ListedGradient = Gradient where 0 <= it <= 1_000
pub type Price = Pesos where 0 <= it <= 1_000_000

// This is for one line, and is kept low so that an angle isn't taken for a count.
pub type BendCount = Int where 1 <= it <= 20
