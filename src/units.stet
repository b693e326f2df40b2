// The quantities that a forest is described in. The department picks the units of area, volume and
// money. Each range is far beyond any real forest's, and keeps the totals from overflowing.

pub const years_per_decade = 10

pub type Years = Int where 0 <= it <= 10_000
pub type DecadeCount = Int where 1 <= it <= 100
pub type CutLimit = Int where 1 <= it <= 100

// A planning period. The first is 0 here, and 1 wherever a person reads it.
pub type Decade = Int where 0 <= it < 100

// A decade's first day, or the day after the last decade.
pub type DecadeStart = Int where 0 <= it <= 100

pub type Area = Decimal(2)
pub type StandArea = Area where 0.01 <= it <= 1_000_000
pub type AreaLimit = Area where 0 <= it <= 1_000_000_000

// The volume of timber on one unit of area.
pub type Stocking = Decimal(2)
pub type TableStocking = Stocking where 0 <= it <= 1_000_000

pub type TimberGoal = Int where 1 <= it <= 1_000_000_000_000
pub type Volume = Int where it >= 0
pub type Cost = Int where 0 <= it <= 1_000_000_000_000
pub type Percent = Int where 0 <= it <= 100
