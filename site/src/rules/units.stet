// The game counts in whole copies, pence and months, so nothing is ever lost to rounding.

pub type Copies = Int where it >= 0
pub type Pence = Int where it >= 0

// Months are counted from 0, which is January of the first year.
pub type Month = Int where it >= 0
