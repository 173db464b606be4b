// Exact fractions of any size. Inheritance only ever halves a chance, so every denominator is a
// power of two, and reducing a fraction takes a shift instead of a greatest common divisor.
import big { Nat, power }
import ./ratio { Ratio }

// The number numerator / 2^exponent.
pub type Fraction { numerator: Nat, pub readonly exponent: Size }
  // It's in lowest terms, since 2 is the only prime that can divide the denominator.
  claim @exponent == 0 or @numerator.value() % 2 == 1

pub spec fn Fraction.value(self) -> Ratio {
  Ratio { top: @numerator.value(), bottom: power(2, @exponent) }
}

pub fn Fraction.whole(n: u64) -> Fraction {
  claim result.value() == ratio.whole(n) and result.exponent == 0

  Fraction { numerator: Nat.from_u64(n), exponent: 0 }
}

// Returns (a + b) / 2.
pub fn mean(a: Fraction, b: Fraction) -> Fraction {
  claim result.value().equals(ratio.mean(a.value(), b.value()))
  claim result.exponent <= max(a.exponent, b.exponent) + 1

  reduced(numerator_of_sum(a, b), max(a.exponent, b.exponent) + 1)
}

pub fn Fraction.is_zero(self) -> Bool {
  claim result == (@value().top == 0)

  @numerator.is_zero()
}

pub fn Fraction.half(self) -> Fraction {
  claim result.value().equals(@value().half()) and result.exponent <= @exponent + 1

  reduced(@numerator, @exponent + 1)
}

pub fn Fraction.plus(self, other: Fraction) -> Fraction {
  claim result.value().equals(@value().plus(other.value()))
  claim result.exponent <= max(@exponent, other.exponent)

  reduced(numerator_of_sum(self, other), max(@exponent, other.exponent))
}

pub fn Fraction.times(self, other: Fraction) -> Fraction {
  claim result.value().equals(@value().times(other.value()))
  claim result.exponent <= @exponent + other.exponent

  proof big.exponents_add(2, @exponent, other.exponent)
  reduced(@numerator.mul(other.numerator), @exponent + other.exponent)
}

// Returns 1 minus this chance.
pub fn Fraction.complement(self) -> Fraction {
  proved require @value().is_chance()
  claim result.value().equals(@value().complement()) and result.exponent <= @exponent

  rest = Nat.from_u64(1).shl(@exponent).checked_sub(@numerator) else panic("a chance is at most 1")
  reduced(rest, @exponent)
}

pub fn Fraction.is_below(self, other: Fraction) -> Bool {
  claim result == @value().is_below(other.value())

  // Two fractions in lowest terms can only be equal if they have the same denominator.
  if @exponent < other.exponent { return not other.is_below_coarser(self) }
  @is_below_coarser(other)
}

// The bits that are shifted out can't matter, since `coarser` has none there.
fn Fraction.is_below_coarser(self, coarser: Fraction) -> Bool {
  require @exponent >= coarser.exponent
  claim result == @value().is_below(coarser.value())
  claim @exponent == coarser.exponent or not @value().equals(coarser.value())

  gap = @exponent - coarser.exponent
  proof big.exponents_add(2, gap, coarser.exponent)
  @numerator.shr(gap).compare(coarser.numerator) < 0
}

// Returns the numerator of a + b, over the larger of their denominators.
fn numerator_of_sum(a: Fraction, b: Fraction) -> Nat {
  claim Ratio { top: result.value(), bottom: power(2, max(a.exponent, b.exponent)) }.equals(
    a.value().plus(b.value())
  )

  if a.exponent < b.exponent { return b.numerator.add(a.numerator_over(b.exponent)) }
  a.numerator.add(b.numerator_over(a.exponent))
}

// Returns what the numerator would be if the denominator were 2^exponent.
fn Fraction.numerator_over(self, exponent: Size) -> Nat {
  require exponent >= @exponent
  claim Ratio { top: result.value(), bottom: power(2, exponent) }.equals(@value())

  proof big.exponents_add(2, exponent - @exponent, @exponent)
  @numerator.shl(exponent - @exponent)
}

// Returns numerator / 2^exponent, in lowest terms.
fn reduced(take numerator: Nat, exponent: Size) -> Fraction {
  claim result.value().equals(Ratio { top: (old numerator).value(), bottom: power(2, exponent) })
  claim result.exponent <= exponent

  var twos: Size = 0
  while twos < exponent and not numerator.has_bit(twos) { twos += 1 }

  if twos == 0 { return Fraction { numerator, exponent } }
  Fraction { numerator: numerator.shr(twos), exponent: exponent - twos }
}

// Writes the fraction as in 3/8, or as a whole number if its denominator is 1.
pub fn Fraction.text(self) -> Text {
  claim if @value().bottom == 1 {
    result == decimal(@value().top)
  } else {
    result == decimal(@value().top) + ['/'] + decimal(@value().bottom)
  }

  if @exponent == 0 { return @numerator.decimal() }
  "{@numerator.decimal()}/{Nat.from_u64(1).shl(@exponent).decimal()}"
}
