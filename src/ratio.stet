// Rational numbers as they're taught at school, for claims to use. None of this is built.

// Not reduced, so compare two of them with `equals`.
pub spec data Ratio { top: Int, bottom: Int }

pub spec fn whole(n: Int) -> Ratio { Ratio { top: n, bottom: 1 } }

pub spec fn Ratio.equals(self, other: Ratio) -> Bool {
  @bottom > 0 and other.bottom > 0 and @top * other.bottom == other.top * @bottom
}

pub spec fn Ratio.is_chance(self) -> Bool { 0 <= @top <= @bottom and @bottom > 0 }

// (a + b) / 2
pub spec fn mean(a: Ratio, b: Ratio) -> Ratio {
  claim if a.is_chance() and b.is_chance() { result.is_chance() } by {
    scaling_keeps_order(a.top, a.bottom, b.bottom)
    scaling_keeps_order(b.top, b.bottom, a.bottom)
  }

  Ratio { top: a.top * b.bottom + b.top * a.bottom, bottom: 2 * a.bottom * b.bottom }
}

// The mean of `a` and `b` is also the mean of any two ratios that equal them.
pub proof fn mean_of_equals(middle: Ratio, a: Ratio, b: Ratio, same_a: Ratio, same_b: Ratio) {
  require middle.equals(mean(a, b)), a.equals(same_a), b.equals(same_b)
  claim middle.equals(mean(same_a, same_b))
}

pub proof fn equals_is_transitive(a: Ratio, b: Ratio, c: Ratio) {
  require a.equals(b), b.equals(c)
  claim a.equals(c)
}

pub proof fn means_commute(a: Ratio, b: Ratio, c: Ratio, d: Ratio) {
  claim mean(mean(a, b), mean(c, d)) == mean(mean(a, c), mean(b, d))
}
