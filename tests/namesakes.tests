// variants.tests declares types of the same names, with a lower limit.

pub type N = Text where it.size <= 4
pub type V = a | b(N)
