// Quantities of goods. They're only compared and subtracted, so unlike money they never need more
// decimal places than they were written with.
import ./fraction { Fraction }

type Written = Decimal(6)

// A quantity, counted in millionths of its unit.
pub type Quantity = distinct Int where it >= 0

pub Quantity is Shown, FromText {
  misfit = "must be a number from 0 to 9223372036854, in plain digits with at most 6 decimal places"

  fn text(self) -> Text { Written.units(Int(self)).text().without_trailing_zeros() }

  fn read(text: Str) -> Quantity? {
    // A Decimal would also take 1.23E+11, which is what a spreadsheet leaves of a long number.
    if Fraction.read(text) is none { return none }
    Quantity.of((try Written.read(text)).units)
  }
}

pub fn Quantity.fraction(self) -> Fraction {
  claim result.top() == Int(self) and result.bottom() == 1_000_000

  Fraction(u64(Int(self)), 1_000_000)
}
