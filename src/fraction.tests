import ./models { chance }

type Exponent = Int where 0 <= it <= 20

fn from_parts(numerator: u16, exponent: Exponent) -> Fraction {
  reduced(Nat.from_u64(numerator), exponent)
}

expect Fraction.whole(0).text() == "0"
expect from_parts(0, 9).text() == "0"
expect from_parts(12, 5).text() == "3/8"
expect from_parts(8, 2).text() == "2"

test "a mean matches one that's reduced by its greatest common divisor" (
  a: u16,
  a_exponent: Exponent,
  b: u16,
  b_exponent: Exponent,
) {
  top = (Int(a) << b_exponent) + (Int(b) << a_exponent)
  bottom = 2 << (a_exponent + b_exponent)
  expect mean(from_parts(a, a_exponent), from_parts(b, b_exponent)).text() == chance(top, bottom)
}

test "the other arithmetic matches that of whole numbers" (
  a: u16,
  a_exponent: Exponent,
  b: u16,
  b_exponent: Exponent,
) {
  (first, second) = (from_parts(a, a_exponent), from_parts(b, b_exponent))
  (left, right) = (Int(a) << b_exponent, Int(b) << a_exponent)
  bottom = 1 << (a_exponent + b_exponent)
  expect first.is_zero() == (a == 0)
  expect first.half().text() == chance(left, 2 * bottom)
  expect first.plus(second).text() == chance(left + right, bottom)
  expect first.times(second).text() == chance(Int(a) * b, bottom)
  expect first.is_below(second) == (left < right) and not first.is_below(first)
  if left <= bottom {
    expect first.complement().text() == chance(bottom - left, bottom)
  }
}

test "fractions outgrow 128 bits, and cancel down again" {
  var almost_one = Fraction.whole(0), almost_zero = Fraction.whole(1)
  for _ in 0..130 {
    almost_one = mean(almost_one, Fraction.whole(1))
    almost_zero = mean(almost_zero, Fraction.whole(0))
  }

  expect almost_zero.text() == "1/1361129467683753853853498429727072845824"
  expect almost_one.text()
    == "1361129467683753853853498429727072845823/1361129467683753853853498429727072845824"
  expect mean(almost_one, almost_zero).text() == "1/2"
  expect almost_one.plus(almost_zero).text() == "1"
  expect almost_one.complement().text() == almost_zero.text()
  expect almost_one.is_below(Fraction.whole(1))
    and almost_one.times(almost_one).is_below(almost_one)
}
