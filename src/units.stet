// Lengths and weights are exact decimals, so that no rounding can decide a lift.

pub type Metres = Decimal(3)
pub type Kg = Decimal(1)

// A million tonnes is beyond any crane, and keeps sums of weights from overflowing.
pub type Weight = Kg where 0 <= it <= 1_000_000_000
pub type PositiveWeight = Kg where 0 < it <= 1_000_000_000
