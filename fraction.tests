import sim
import tasks

type Small = Int where -1000 <= it <= 1000
type Positive = Int where 1 <= it <= 1000

test "a fraction prints in lowest terms" {
  expect "{Fraction(14, 4)}" == "7/2"
  expect "{Fraction(-6, 9)}" == "-2/3"
  expect "{Fraction(12, 4)}" == "3"
  expect "{Fraction(0, 5)}" == "0"
}

test "fractions are compared by value" (a: Small, b: Positive, c: Small, d: Positive) {
  expect Fraction(a, b).compare(Fraction(c, d)) == (a * d - c * b).sign()
  expect (Fraction(a, b) == Fraction(c, d)) == (a * d == c * b)
  expect Fraction(a * d, b * d) == Fraction(a, b)
  expect Fraction(a, b).is_at_most(c) == (a <= c * b)
}

test "a comparison is the same however long the parts are" (a: Int, b: Positive, c: Int) {
  for bits in [0, 32, 56, 64, 128] {
    long = Fraction.of(Integer.from_int(a).shl(bits), Integer.from_int(b).shl(bits))
    expect long.compare(Fraction(c, 7)) == (i128(a) * 7 - i128(c) * b).sign()
    expect Fraction(a, b).compare(long) == 0
  }
}

test "sums are exact" (a: Small, b: Positive, c: Small, d: Positive) {
  expect Fraction(a, b).add(Fraction(c, d)) == Fraction(a * d + c * b, b * d)
  expect Fraction(a, b).add(Fraction(c, b)) == Fraction(a + c, b)
}

test "a sum can outgrow an Int" {
  largest = Fraction(Int.max_value())
  expect "{largest.add(largest)}" == "18446744073709551614"
}

test "decimals are rounded to the nearest, and a half away from zero" {
  expect Fraction(2, 3).to_fixed(2) == "0.67"
  expect Fraction(-1, 8).to_fixed(2) == "-0.13"
  expect Fraction(-1, 1000).to_fixed(2) == "0.00"
  expect Fraction(2401, 2).to_fixed(0) == "1201"
  expect Fraction(12).to_fixed(1) == "12.0"
}

expect Fraction(1, 3).to_float() == 1.0 / 3.0

fn parts_of(fraction: Fraction) -> Text { "{fraction.numerator()} and {fraction.denominator()}" }

test "a reduced fraction has its sign in its numerator, and a reduced zero is 0 over 1" {
  expect parts_of(Fraction(-14, 4).reduced()) == "-7 and 2"
  expect parts_of(Fraction(0, 5).reduced()) == "0 and 1"
}

test "a fraction converts to a float if its value fits, however long its parts are" {
  huge = Integer.from_int(10).pow(400)
  expect Fraction.of(huge, Integer.from_int(1)).to_float() is none
  expect Fraction.of(huge, huge.mul_int(4)).to_float() == 0.25
}

test "making a fraction whose denominator isn't positive panics" {
  sim.allow_panics(2)
  denominator = each(0, -1)
  one = Integer.from_int(1)
  expect tasks.isolated(() => Fraction(1, denominator)) fails _
  expect tasks.isolated(() => Fraction.of(one, Integer.from_int(denominator))) fails _
}
