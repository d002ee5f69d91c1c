// How the page writes its numbers.

pub fn meters(millimeters: F64) -> Text { "{(millimeters / 1000.0).to_fixed(2)} m" }

expect meters(1284.0) == "1.28 m"
