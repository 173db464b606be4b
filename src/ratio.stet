// Rational numbers as they're taught at school, for claims to use. None of this is built.

// Not reduced, so compare two of them with `equals`.
pub spec data Ratio { top: Int, bottom: Int }

pub spec fn whole(n: Int) -> Ratio { Ratio { top: n, bottom: 1 } }

pub spec fn Ratio.equals(self, other: Ratio) -> Bool {
  @bottom > 0 and other.bottom > 0 and @top * other.bottom == other.top * @bottom
}

pub spec fn Ratio.is_chance(self) -> Bool { 0 <= @top <= @bottom and @bottom > 0 }

pub spec fn Ratio.is_below(self, other: Ratio) -> Bool { @top * other.bottom < other.top * @bottom }

pub spec fn Ratio.plus(self, other: Ratio) -> Ratio {
  Ratio { top: @top * other.bottom + other.top * @bottom, bottom: @bottom * other.bottom }
}

pub spec fn Ratio.times(self, other: Ratio) -> Ratio {
  Ratio { top: @top * other.top, bottom: @bottom * other.bottom }
}

pub spec fn Ratio.half(self) -> Ratio { Ratio { top: @top, bottom: 2 * @bottom } }

pub spec fn Ratio.complement(self) -> Ratio { Ratio { top: @bottom - @top, bottom: @bottom } }

// (a + b) / 2
pub spec fn mean(a: Ratio, b: Ratio) -> Ratio {
  claim if a.is_chance() and b.is_chance() { result.is_chance() } by {
    scaling_keeps_order(a.top, a.bottom, b.bottom)
    scaling_keeps_order(b.top, b.bottom, a.bottom)
  }

  Ratio { top: a.top * b.bottom + b.top * a.bottom, bottom: 2 * a.bottom * b.bottom }
}

// The mean of `a` and `b` is also the mean of any two ratios that equal them.
pub proof fn mean_of_equals(middle: Ratio, a: Ratio, b: Ratio, same_a: Ratio, same_b: Ratio) {
  require middle.equals(mean(a, b)), a.equals(same_a), b.equals(same_b)
  claim middle.equals(mean(same_a, same_b))
}

pub proof fn equals_is_transitive(a: Ratio, b: Ratio, c: Ratio) {
  require a.equals(b), b.equals(c)
  claim a.equals(c)
}

pub proof fn means_commute(a: Ratio, b: Ratio, c: Ratio, d: Ratio) {
  claim mean(mean(a, b), mean(c, d)) == mean(mean(a, c), mean(b, d))
}

pub proof fn plus_of_equals(sum: Ratio, a: Ratio, b: Ratio, same_a: Ratio, same_b: Ratio) {
  require sum.equals(a.plus(b)), a.equals(same_a), b.equals(same_b)
  claim sum.equals(same_a.plus(same_b))
}

pub proof fn plus_nothing(a: Ratio, nothing: Ratio) {
  require a.bottom > 0, nothing.bottom > 0, nothing.top == 0
  claim a.equals(a.plus(nothing))
}

pub proof fn times_of_equals(product: Ratio, a: Ratio, b: Ratio, same_a: Ratio, same_b: Ratio) {
  require product.equals(a.times(b)), a.equals(same_a), b.equals(same_b)
  claim product.equals(same_a.times(same_b))
}

// The mean of a + bx and c + dx can be taken a term at a time.
pub proof fn mean_is_linear(
  first: Ratio,
  second: Ratio,
  a: Ratio,
  b: Ratio,
  c: Ratio,
  d: Ratio,
  x: Ratio,
) {
  require a.bottom > 0, b.bottom > 0, c.bottom > 0, d.bottom > 0, x.bottom > 0
  require first.equals(a.plus(b.times(x))), second.equals(c.plus(d.times(x)))
  claim mean(first, second).equals(mean(a, c).plus(mean(b, d).times(x)))

  (bx, dx) = (b.times(x), d.times(x))
  mean_of_equals(mean(first, second), first, second, a.plus(bx), c.plus(dx))
  mean_of_sums(mean(first, second), a, bx, c, dx)
  mean_of_multiples(b, d, x)
  plus_of_equals(mean(first, second), mean(a, c), mean(bx, dx), mean(a, c), mean(b, d).times(x))
}

proof fn mean_of_sums(middle: Ratio, a: Ratio, b: Ratio, c: Ratio, d: Ratio) {
  require middle.equals(mean(a.plus(b), c.plus(d)))
  claim middle.equals(mean(a, c).plus(mean(b, d)))
}

proof fn mean_of_multiples(a: Ratio, b: Ratio, x: Ratio) {
  require a.bottom > 0, b.bottom > 0, x.bottom > 0
  claim mean(a.times(x), b.times(x)).equals(mean(a, b).times(x))
}

pub proof fn order_of_equals(a: Ratio, b: Ratio, same_a: Ratio, same_b: Ratio) {
  require a.equals(same_a), b.equals(same_b)
  claim a.is_below(b) == same_a.is_below(same_b)
}

// What a sort needs of its comparison.
pub proof fn order_is_weak(a: Ratio, b: Ratio, c: Ratio) {
  require a.bottom > 0, b.bottom > 0, c.bottom > 0
  claim not a.is_below(c) or a.is_below(b) or b.is_below(c)
}
