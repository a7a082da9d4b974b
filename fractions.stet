// Turns a fraction of the way up into a place in a sorted window.

// A fraction from 0, for the lowest reading, to 1, for the highest. It's exact, since a float such
// as 0.29 is a little off, and would sometimes round to the wrong place.
pub type Quantile { pub readonly numerator: Int, pub readonly denominator: Int }
  where 0 <= numerator <= denominator and denominator >= 1

pub type Percent = Int where 0 <= it <= 100

pub fn Quantile.percent(percent: Percent) -> Quantile {
  Quantile { numerator: percent, denominator: 100 }
}

// Any fraction, as in `Quantile.ratio(1, 3)` or `Quantile.ratio(999, 1000)`.
pub fn Quantile.ratio(numerator: Int, denominator: Int) -> Quantile {
  require 0 <= numerator <= denominator and denominator >= 1

  Quantile { numerator, denominator }
}

internal fn Quantile.is_at_most(self, other: Quantile) -> Bool {
  claim result == (@numerator * other.denominator <= other.numerator * @denominator)

  i128(@numerator) * other.denominator <= i128(other.numerator) * @denominator
}

// The place, counting from 0, that's this fraction of the way from the first of `size` readings to
// the last.
pub spec fn Quantile.place(self, size: Int, rounding: Round) -> Int {
  below = max(size - 1, 0) * @numerator / @denominator
  left_over = max(size - 1, 0) * @numerator % @denominator
  goes_up = match rounding {
    :floor | :down => false
    :ceiling | :up => left_over > 0
    :half_up => 2 * left_over >= @denominator
    :half_down => 2 * left_over > @denominator
    :half_even => 2 * left_over > @denominator or (2 * left_over == @denominator and below % 2 == 1)
  }

  below + Int(goes_up)
}

internal fn Quantile.place_among(self, size: Int, rounding: Round) -> Int {
  require size >= 1
  claim result == @place(size, rounding) and 0 <= result < size

  (size - 1).mul_div(@numerator, @denominator, rounding) else never
}
