// Short ways to write the values that tests need.
import time { Date }
import ./days { Days }
import ./fraction { Fraction }
import ./quantity { Quantity }
import ./quota { Period }

pub fn number(text: Str) -> Fraction { Fraction.read(text) else panic("that's a number") }

pub fn day(text: Str) -> Date { Date.read(text) else panic("that's a date") }

pub fn units(text: Str) -> Quantity { Quantity.read(text) else panic("that's a quantity") }

pub fn undated(quota: Str) -> Period { Period { quota, days: Days { first: none, last: none } } }
