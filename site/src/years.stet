// A number of years or winters, which may end in a half.
pub type Years = Decimal(1)

pub const half: Years = 0.5

pub fn is_whole(years: Years) -> Bool { years.units % 10 == 0 }
