// What the generated tests of several files draw from.

pub type ZeroToTwo = Int where 0 <= it <= 2
pub type OneToThree = Int where 1 <= it <= 3
pub type OneToNine = Int where 1 <= it <= 9
pub type OneToTwelve = Int where 1 <= it <= 12
pub type TwoToNine = Int where 2 <= it <= 9
