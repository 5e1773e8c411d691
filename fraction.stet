// Exact fractions of any size. A product of many small chances outgrows any fixed width, and
// rounding would decide ties wrongly.

import big { Integer }

// A fraction isn't kept in lowest terms, since reducing a long one costs far more than the
// arithmetic that made it. It's compared by its value, and printed in lowest terms.
pub type Fraction { numerator: Integer, denominator: Integer }
  claim @denominator.value() > 0

Fraction is Equal {
  fn equals(self, other: Fraction) -> Bool {
    claim result == (not @is_below(other) and not other.is_below(self))

    @compare(other) == 0
  }
}

// Prints as "7/2", or as "3" if it's whole.
Fraction is Shown {
  fn text(self) -> Text {
    lowest = @reduced()
    if lowest.denominator.to_int() == 1 { return "{lowest.numerator}" }
    "{lowest.numerator}/{lowest.denominator}"
  }
}

pub fn Fraction.new(numerator: Int, denominator: Int = 1) -> Fraction {
  require denominator > 0
  claim result.numerator().value() == numerator and result.denominator().value() == denominator

  Fraction { numerator: Integer.from_int(numerator), denominator: Integer.from_int(denominator) }
}

pub fn Fraction.of(take numerator: Integer, take denominator: Integer) -> Fraction {
  require denominator.sign() > 0
  claim result.numerator() == old numerator and result.denominator() == old denominator

  Fraction { numerator, denominator }
}

// These two may have a common factor, unless the fraction came from `reduced`.
pub fn Fraction.numerator(self) -> read Integer { @numerator }
pub fn Fraction.denominator(self) -> read Integer { @denominator }

// Returns -1, 0 or 1, as this fraction is less than, equal to or greater than the other.
pub fn Fraction.compare(self, other: Fraction) -> Int {
  claim -1 <= result <= 1
  claim (result < 0) == @is_below(other) and (result > 0) == other.is_below(self)

  if small_product(@numerator, other.denominator) is some(left)
      and small_product(other.numerator, @denominator) is some(right) {
    return if left > right { 1 } else if left < right { -1 } else { 0 }
  }

  if @denominator == other.denominator { return @numerator.compare(other.numerator) }
  @numerator.mul(other.denominator).compare(other.numerator.mul(@denominator))
}

// Returns none if the numbers are large. Unlike `mul` it allocates nothing, which speeds up sorting
// by threshold.
fn small_product(a: Integer, b: Integer) -> i128? {
  claim if result is some(product) { product == a.value() * b.value() }

  (try a.to_i128()).checked_mul(try b.to_int())
}

pub spec fn Fraction.is_below(self, other: Fraction) -> Bool {
  @numerator.value() * other.denominator.value() < other.numerator.value() * @denominator.value()
}

// Whether each part fits in 192 bits. Comparing two such fractions is sure to return, which a proof
// about sorting them needs.
internal spec fn Fraction.is_short(self) -> Bool {
  @numerator.magnitude.limbs.size <= 3 and @denominator.magnitude.limbs.size <= 3
}

pub fn Fraction.is_at_most(self, whole: Int) -> Bool {
  claim result == @is_reached_by(whole)

  @numerator.compare(@denominator.mul_int(whole)) <= 0
}

pub spec fn Fraction.is_reached_by(self, whole: Int) -> Bool {
  @numerator.value() <= whole * @denominator.value()
}

// The sum has the least common denominator, so a running total doesn't get longer with each term.
pub fn Fraction.add(self, other: Fraction) -> Fraction {
  claim result.numerator.value() * @denominator.value() * other.denominator.value()
    == (
      @numerator.value() * other.denominator.value()
        + other.numerator.value() * @denominator.value()
    ) * result.denominator.value()

  if @denominator == other.denominator {
    return Fraction { numerator: @numerator.add(other.numerator), denominator: copy @denominator }
  }

  // The ratio of the denominators, in lowest terms, has the factor that each of them lacks.
  ratio = Fraction.of(copy @denominator, other.denominator).reduced()
  Fraction {
    numerator: @numerator.mul(ratio.denominator).add(other.numerator.mul(ratio.numerator)),
    denominator: @denominator.mul(ratio.denominator),
  }
}

// Returns the same value in lowest terms.
pub fn Fraction.reduced(self) -> Fraction {
  claim not result.is_below(self) and not @is_below(result)

  common = @numerator.magnitude.gcd(@denominator.magnitude).to_integer()
  Fraction.of(divide_exactly(@numerator, common), divide_exactly(@denominator, common))
}

// Returns the nearest float, or none if that would be infinite.
pub fn Fraction.to_float(self) -> F64? { @numerator.divide_to_float(@denominator) }

// Returns the value with this many decimal places. A half is rounded away from zero.
pub fn Fraction.to_fixed(self, places: Size) -> Text {
  scaled = @numerator.mul(Integer.from_int(10).pow(places))
  rounded = scaled.div_rounded(@denominator, :half_up) else panic("a denominator is positive")
  digits = rounded.magnitude.decimal().pad_start(places + 1, '0')
  sign = if rounded.negative { "-" } else { "" }
  point = digits.size - places
  if places == 0 { "{sign}{digits}" } else { "{sign}{digits[..point]}.{digits[point..]}" }
}

// Divides by a number that's known to be a factor.
internal fn divide_exactly(multiple: Integer, factor: Integer) -> Integer {
  claim result.value() * factor.value() == multiple.value()

  division = multiple.div_rem_floor(factor) else panic("a factor isn't zero")
  if not division.remainder.is_zero() { panic("a factor leaves no remainder") }
  division.quotient
}
