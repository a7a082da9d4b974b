// Compares the package with a slow model, written from SPEC.md, that sorts every window afresh.

import random
import rolling { Count, Quantile, Rank, UsualRange, Verdict, Window }

// Only the level is compared, so the position shows which of several tied readings was chosen.
pub data Reading { level: Int, position: Int }

pub fn is_lower(a: Reading, b: Reading) -> Bool { a.level < b.level }

pub type Shape =
  | trailing(Count)
  | centered(Count)
  | trailing_time(Duration)
  | centered_time(Duration)

// If `needing` is none, the window is left with its own default.
pub data Case { items: List<Reading?>, times: List<Moment>, shape: Shape, needing: Count? }

// Generated lists are mostly too short to need a second batch, so cases are drawn from a seed.
pub fn draw_case(seed: u64) -> Case {
  var rng = random.new(seed)
  levels = [2, 6, 1000][rng.below(3)]
  percent_missing = [0, 20, 85][rng.below(3)]
  var items = List<Reading?>(), times = List<Moment>(), now = Moment.from_seconds(-50)
  for position in 0..rng.below(200) {
    reading = Reading { level: rng.below(levels), position }
    items.push(if rng.below(100) < percent_missing { none } else { reading })

    // Many times tie, and a rare long pause empties the window.
    now += if rng.below(40) == 0 { 30s } else { rng.below(3) * 1s }
    times.push(now)
  }

  size = 1 + rng.below([4, 12, 40][rng.below(3)])
  shapes: List<Shape> = [
    :trailing(size),
    :centered(size),
    :trailing_time(size * 1s),
    :centered_time((size - 1) * 1s),
  ]
  shape = shapes[rng.below(4)]

  // This is sometimes more than a window measured by count can hold.
  needing = 1 + rng.below(size + 1)
  Case { items, times, shape, needing: if rng.below(3) == 0 { none } else { needing } }
}

pub fn Case.window(self) -> Window {
  window = match @shape {
    :trailing(size) => Window.trailing(size)
    :centered(size) => Window.centered(size)
    :trailing_time(length) => Window.trailing_time(@times, length)
    :centered_time(radius) => Window.centered_time(@times, radius)
  }

  if @needing is some(count) { window.needing(count) } else { window }
}

fn Case.min_readings(self) -> Count {
  @needing else match @shape {
    :trailing(size) | :centered(size) => size
    :trailing_time(_) | :centered_time(_) => 1
  }
}

// The stably sorted window at a position, or none if it has too few readings.
pub fn Case.sorted_window(self, position: Int) -> List<Reading>? {
  so_far = @items[..position + 1].filter_map(item => item)
  later = @items[position + 1..].filter_map(item => item)
  now = @times[position]
  readings = match @shape {
    :trailing(size) => copy so_far.last_items(size)
    :centered(size) => so_far.last_items(size / 2 + 1) + later.first_items(size - size / 2 - 1)
    :trailing_time(length) => so_far.filter(reading => @times[reading.position] > now - length)
    :centered_time(radius) =>
      (so_far + later).filter(reading => (@times[reading.position] - now).abs() <= radius)
  }

  if readings.size < @min_readings() { return none }
  readings.sorted_by(reading => (reading.level, reading.position))
}

// A ratio is `below` parts out of `below + above`. Small ones often fall halfway between readings.
pub type Parts = Int where 0 <= it <= 12
pub type Fraction = percent(rolling.Percent) | ratio(below: Parts, above: Parts)

fn Fraction.terms(self) -> (Int, Int) {
  match self {
    :percent(percent) => (percent, 100)
    :ratio(below, above) => (below, max(below + above, 1))
  }
}

pub fn Fraction.quantile(self) -> Quantile {
  match self {
    :percent(percent) => Quantile.percent(percent)
    :ratio(_, _) => Quantile.ratio(@terms().0, @terms().1)
  }
}

// Measures how far each place is from the fraction, so it shares no division with the package.
pub fn pick(sorted: [Reading], fraction: Fraction, rounding: Round) -> Reading {
  (numerator, denominator) = fraction.terms()
  offsets = List.filled_by(sorted.size, at => at * denominator - (sorted.size - 1) * numerator)
  lower = offsets.find_last_where(offset => offset <= 0) else panic("the first isn't above it")
  higher = offsets.find_where(offset => offset >= 0) else panic("the last isn't below it")
  place = match rounding {
    :floor | :down => lower
    :ceiling | :up => higher
    _ if -offsets[lower] < offsets[higher] => lower
    _ if -offsets[lower] > offsets[higher] => higher
    :half_down => lower
    :half_up => higher
    :half_even => if lower % 2 == 0 { lower } else { higher }
  }

  sorted[place]
}

pub fn median(sorted: [Reading]) -> Reading { sorted[(sorted.size - 1) / 2] }

test "medians agree with the model" (seed: u64) {
  case = draw_case(seed)
  expect rolling.medians(case.items, case.window(), is_lower)
    == List.filled_by(case.items.size, at => case.sorted_window(at).map(all => median(all)))
}

test "quantiles agree with the model, however they're rounded" (
  seed: u64,
  first: Fraction,
  second: Fraction,
) {
  case = draw_case(seed)
  sorted = List.filled_by(case.items.size, position => case.sorted_window(position))
  wanted = [first.quantile(), second.quantile()]
  for rounding in Round.all {
    expect rolling.quantile(case.items, case.window(), wanted[0], is_lower, rounding)
      == sorted.map(window => window.map(all => pick(all, first, rounding)))
    expect rolling.quantiles(case.items, case.window(), wanted, is_lower, rounding) == sorted.map(
      window => window.map(all => [first, second].map(fraction => pick(all, fraction, rounding)))
    )
  }

  expect rolling.quantile(case.items, case.window(), wanted[0], is_lower)
    == rolling.quantile(case.items, case.window(), wanted[0], is_lower, :floor)
  expect rolling.quantiles(case.items, case.window(), wanted, is_lower)
    == rolling.quantiles(case.items, case.window(), wanted, is_lower, :floor)
}

pub fn Case.rank(self, position: Int) -> Rank? {
  sorted = try @sorted_window(position)
  Rank { place: try sorted.find(try @items[position]), size: sorted.size }
}

test "ranks agree with the model" (seed: u64) {
  case = draw_case(seed)
  expect rolling.ranks(case.items, case.window(), is_lower)
    == List.filled_by(case.items.size, position => case.rank(position))
}

// The other readings in a reading's window, sorted, or none if it can't be judged.
fn Case.neighbors(self, position: Int) -> List<Reading>? {
  reading = try @items[position]
  sorted = try @sorted_window(position)
  if sorted.size < 3 { return none }
  sorted.filter(other => other != reading)
}

// The two fractions, with the lower first.
pub fn in_order(a: Fraction, b: Fraction) -> (Fraction, Fraction) {
  if a.terms().0 * b.terms().1 <= b.terms().0 * a.terms().1 { (a, b) } else { (b, a) }
}

// Each argument has its own weight, so the answer shows if any is the wrong reading or misplaced.
pub fn is_far_by_position(reading: Reading, low: Reading, high: Reading) -> Bool {
  (reading.position + 2 * low.position + 3 * high.position) % 5 < 3
}

pub fn Case.verdict(
  self,
  position: Int,
  low: Fraction,
  high: Fraction,
  is_far: fn(Reading, Reading, Reading) -> Bool,
) -> Verdict? {
  reading = try @items[position]
  neighbors = try @neighbors(position)
  (bottom, top) = (pick(neighbors, low, :floor), pick(neighbors, high, :ceiling))
  if bottom.level <= reading.level <= top.level or not is_far(reading, bottom, top) {
    return :usual
  }

  if reading.level < bottom.level { :too_low } else { :too_high }
}

pub fn Case.cleaned(
  self,
  position: Int,
  low: Fraction,
  high: Fraction,
  is_far: fn(Reading, Reading, Reading) -> Bool,
) -> Reading? {
  neighbors = @neighbors(position) else return @items[position]
  match @verdict(position, low, high, is_far) {
    some(:too_low) => median(neighbors)
    some(:too_high) => median(neighbors.reversed())
    some(:usual) | none => @items[position]
  }
}

test "flags agree with the model" (seed: u64, first: Fraction, second: Fraction) {
  case = draw_case(seed)
  (low, high) = in_order(first, second)
  usual = UsualRange.between(low.quantile(), high.quantile())
  expect rolling.flag_outliers(case.items, case.window(), usual, is_lower)
    == List.filled_by(case.items.size, at => case.verdict(at, low, high, (_, _, _) => true))
  expect rolling.flag_outliers(case.items, case.window(), usual, is_lower, is_far_by_position)
    == List.filled_by(case.items.size, at => case.verdict(at, low, high, is_far_by_position))
}

test "replacements agree with the model" (seed: u64, first: Fraction, second: Fraction) {
  case = draw_case(seed)
  (low, high) = in_order(first, second)
  usual = UsualRange.between(low.quantile(), high.quantile())
  expect rolling.replace_outliers(case.items, case.window(), usual, is_lower)
    == List.filled_by(case.items.size, at => case.cleaned(at, low, high, (_, _, _) => true))
  expect rolling.replace_outliers(case.items, case.window(), usual, is_lower, is_far_by_position)
    == List.filled_by(case.items.size, at => case.cleaned(at, low, high, is_far_by_position))
}

// Most gaps in a case are a few items long, and some are dozens.
pub type Limit = Int where 0 <= it <= 12

// What the missing item at `position` becomes.
pub fn Case.filled(self, position: Int, longest_gap: Int) -> Reading? {
  var (first, last) = (position, position)
  while first > 0 and @items[first - 1] is none { first -= 1 }
  while last + 1 < @items.size and @items[last + 1] is none { last += 1 }

  sorted = try @sorted_window(position)
  if last - first + 1 > longest_gap or sorted.size < 3 { return none }
  median(sorted)
}

test "filling agrees with the model" (seed: u64, first: Fraction, second: Fraction, limit: Limit) {
  case = draw_case(seed)
  (low, high) = in_order(first, second)
  usual = UsualRange.between(low.quantile(), high.quantile())
  expected = List.filled_by(case.items.size, at => match case.items[at] {
    none => case.filled(at, limit)
    some(_) => case.cleaned(at, low, high, is_far_by_position)
  })

  expect rolling.replace_outliers(
    case.items,
    case.window(),
    usual,
    is_lower,
    is_far_by_position,
    limit,
  ) == expected
}
