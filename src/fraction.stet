// Exact numbers of any size, 0 or more. All money is kept in these, so that a third of a freight
// bill, or a division by an exchange rate, loses nothing until a rounding rule says so.
import big { Nat }

// A fraction isn't kept in its lowest terms, so compare two with `compare` and not with `==`.
pub data Fraction { numerator: Nat, denominator: Nat } where not denominator.is_zero()

// How many decimal places are printed of a number whose digits never end.
const endless_places = 6

pub spec fn Fraction.top(self) -> Int { @numerator.value() }

pub spec fn Fraction.bottom(self) -> Int {
  claim result > 0

  @denominator.value()
}

// Whether this is the same number as top / bottom.
pub spec fn Fraction.is_ratio(self, top: Int, bottom: Int) -> Bool {
  @top() * bottom == top * @bottom()
}

pub fn Fraction.new(numerator: u64, denominator: u64 = 1) -> Fraction {
  require denominator > 0
  claim result.top() == numerator and result.bottom() == denominator

  Fraction { numerator: Nat.from_u64(numerator), denominator: Nat.from_u64(denominator) }
}

pub fn Fraction.is_zero(self) -> Bool {
  claim result == (@top() == 0)

  @numerator.is_zero()
}

// Returns -1, 0 or 1, as this number is less than, equal to or greater than the other.
pub fn Fraction.compare(self, other: Fraction) -> Int {
  claim result == (@top() * other.bottom() - other.top() * @bottom()).sign()

  @numerator.mul(other.denominator).compare(other.numerator.mul(@denominator))
}

pub fn Fraction.plus(self, other: Fraction) -> Fraction {
  claim result.is_ratio(
    @top() * other.bottom() + other.top() * @bottom(),
    @bottom() * other.bottom(),
  )

  // With the plain product of the denominators, a long sum would grow at every step.
  denominator = least_common_multiple(@denominator, other.denominator)
  numerator = @numerator_over(denominator).add(other.numerator_over(denominator))
  Fraction { numerator, denominator }
}

pub fn Fraction.times(self, other: Fraction) -> Fraction {
  claim result.top() == @top() * other.top() and result.bottom() == @bottom() * other.bottom()

  Fraction {
    numerator: @numerator.mul(other.numerator),
    denominator: @denominator.mul(other.denominator),
  }
}

pub fn Fraction.divided_by(self, other: Fraction) -> Fraction {
  require not other.is_zero()
  claim result.top() == @top() * other.bottom() and result.bottom() == @bottom() * other.top()

  @times(Fraction { numerator: other.denominator, denominator: other.numerator })
}

pub spec data Ratio { top: Int, bottom: Int }

// Adds fractions the schoolbook way, over the product of all their denominators.
pub spec fn plain_sum(numbers: [Fraction]) -> Ratio {
  claim result.top >= 0 and result.bottom > 0

  last = numbers.last() else return Ratio { top: 0, bottom: 1 }
  rest = plain_sum(numbers[..numbers.size - 1])
  Ratio {
    top: rest.top * last.bottom() + last.top() * rest.bottom,
    bottom: rest.bottom * last.bottom(),
  }
}

pub spec fn Fraction.is_sum_of(self, numbers: [Fraction]) -> Bool {
  @is_ratio(plain_sum(numbers).top, plain_sum(numbers).bottom)
}

pub fn sum(numbers: [Fraction]) -> Fraction {
  claim result.is_sum_of(numbers)

  var total = Fraction(0)
  for done, number in numbers {
    invariant total.is_sum_of(numbers[..done])

    total = total.plus(number)
  }

  total
}

// Several fractions, written over one denominator.
pub data Scaled { numerators: List<Nat>, denominator: Nat }

pub fn over_one_denominator(numbers: [Fraction]) -> Scaled {
  claim result.numerators.size == numbers.size and result.denominator.value() > 0
  claim every i, number in numbers {
    number.is_ratio(result.numerators[i].value(), result.denominator.value())
  }

  var denominator = Nat.from_u64(1)
  for number in numbers {
    denominator = least_common_multiple(denominator, number.denominator)
  }

  Scaled { numerators: numbers.map(number => number.numerator_over(denominator)), denominator }
}

// Returns the numerator that this number has over a multiple of its denominator.
fn Fraction.numerator_over(self, denominator: Nat) -> Nat {
  claim @is_ratio(result.value(), denominator.value())

  @numerator.mul(divide_exactly(denominator, @denominator))
}

fn least_common_multiple(a: Nat, b: Nat) -> Nat {
  require not a.is_zero() and not b.is_zero()
  claim result.value() > 0

  a.mul(divide_exactly(b, a.gcd(b)))
}

fn divide_exactly(multiple: Nat, divisor: Nat) -> Nat {
  claim result.value() * divisor.value() == multiple.value()

  division = multiple.div_rem(divisor) else panic("the divisor isn't 0")
  if not division.remainder.is_zero() { panic("the divisor leaves no remainder") }
  division.quotient
}

fn power_of_ten(exponent: Size) -> Nat { Nat.from_u64(10).pow(exponent) }

pub Fraction is Shown, FromText {
  misfit = "must be a number of 0 or more, written like 1234.56"

  fn text(self) -> Text { @decimal(min_places: 0) }

  fn read(text: Str) -> Fraction? {
    (whole, after_point) = text.cut('.')
    places = after_point else ""
    numerator = try Nat.parse_decimal("{whole}{places}")
    Fraction { numerator, denominator: power_of_ten(places.size) }
  }
}

// Prints every digit of the number. If they never end, it prints the first few and then "…".
pub fn Fraction.decimal(self, min_places: Size) -> Text {
  // If the digits end at all, they end within one place for each bit of the denominator.
  places = max(@denominator.bit_length(), max(min_places, endless_places))
  scaled =
    @numerator.mul(power_of_ten(places)).div_rem(@denominator) else panic("a denominator isn't 0")
  digits = scaled.quotient.decimal().pad_start(places + 1, '0')
  point = digits.size - places
  if not scaled.remainder.is_zero() {
    return "{digits[..point]}.{digits[point..point + endless_places]}…"
  }

  var end = digits.size
  while end > point + min_places and digits[end - 1] == '0' { end -= 1 }
  if end == point { digits[..point] } else { "{digits[..point]}.{digits[point..end]}" }
}
