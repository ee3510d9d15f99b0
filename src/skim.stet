// The choice between a tangent skim and a perpendicular drop.

pub type Fraction = Decimal(4)

// A lab's height-ratio setting. At 0 nothing is skimmed.
pub type SkimRatio = Fraction where 0 <= it <= 1
