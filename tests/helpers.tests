// The comparisons, settings and items that many tests use. readme.tests has its own, since
// README.md's examples have to stand alone.

import rolling { Due, Quantile, UsualRange }

pub fn less(a: Int, b: Int) -> Bool { a < b }

pub fn is_far(reading: Int, low: Int, high: Int) -> Bool { reading < low - 5 or reading > high + 5 }

pub fn float_less(a: F64, b: F64) -> Bool { a < b }

pub fn float_is_far(reading: F64, low: F64, high: F64) -> Bool {
  reading < low - 5.0 or reading > high + 5.0
}

pub const nan = F64.nan()

pub const middle_half = UsualRange.between(Quantile.percent(25), Quantile.percent(75))

pub fn minute(count: Int) -> Moment { Moment.epoch() + count * 1m }

// Only the number is compared, so the tag shows which of several tied records was chosen.
pub data Tagged { number: F64, tag: Char }

pub fn has_lower_number(a: Tagged, b: Tagged) -> Bool { a.number < b.number }

// Writes each position and its answer, with a dash for one that has none.
pub fn show<A: Shown>(due: [Due<A>]) -> Text {
  due.map(one => "{one.position}: {one.answer.map(answer => "{answer}") else "-"}").join(", ")
}
