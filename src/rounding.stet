// Rounds floats to integers. A plan's numbers have ranges, so what's made from them always fits.

pub fn floor(number: F64) -> Int { as_int(number.floor()) }

pub fn ceil(number: F64) -> Int { as_int(number.ceil()) }

pub fn round(number: F64) -> Int { as_int(number.round()) }

fn as_int(whole: F64) -> Int { whole.to_int() else panic("a plan's numbers are in range") }

expect floor(-1.5) == -2 and ceil(-1.5) == -1 and round(-1.5) == -2 and round(1.4) == 1
