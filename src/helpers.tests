// Short ways to write the values that tests need.
import ./fraction { Fraction }

pub fn number(text: Str) -> Fraction { Fraction.read(text) else panic("that's a number") }
