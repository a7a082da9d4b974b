// The rule that a NaN never spoils a window that doesn't hold it.

part of proved

// However many NaNs get through elsewhere, a window of real numbers has its median in the middle.
pub fn medians_beside_nans(items: [F64?], window: Window, position: Size) -> List<F64?>
    fails rolling.Problem {
  spec members = window.members(items, position)

  require position < items.size

  claim if succeeds
      and result[position] is some(median)
      and (every at in members { items[at] is some(reading) and not reading.is_nan() }) {
    2 * members.count(at => items.get(at) is some(some(reading)) and reading < median)
        <= members.size
      and 2 * members.count(at => items.get(at) is some(some(reading)) and reading > median)
        <= members.size
  } by {
    if result[position] is some(median) {
      numbers_split_at(median, (members.size - 1) / 2, items, members)
    }
  }

  rolling.medians(items, window, (a, b) => a < b)
}

// A feed is given `with_nans` in place of a sound run's items. They have the same gaps, but may
// have other readings.
pub data NanRun { sound: Run, with_nans: List<Int?>, position: Size }
  where with_nans.map(item => item is none) == sound.items.map(item => item is none)

// Whether the comparison is sound but for the NaNs, and the window at `position` holds none of
// them, and is the same in both runs.
spec fn NanRun.is_spared(self, lower: Set<(Int, Int)>) -> Bool {
  @is_spared_by((a, b) => is_lower_in(a, b, lower))
}

spec fn NanRun.is_spared_by(self, before: fn(Int, Int) -> Bool) -> Bool {
  is_order(@sound.items, before)
    and places.is_order_but_for_nans(@with_nans, before)
    and every other in 0..@sound.items.size {
      if @sound.reach().covers(@sound.marks(), @position, other) {
        @with_nans[other] == @sound.items[other] and places.has_a_place(@with_nans, other, before)
      }
    }
}

// Such a window gets the answer that the call on the list of sound items gives there. That's stated
// for each job in turn.
pub fn NanRun.spares_the_medians(self, lower: Set<(Int, Int)>) -> Bool fails Problem {
  claim if succeeds and @is_spared(lower) { result }

  @agrees(@sound.pair_medians(lower))
}

pub fn NanRun.spares_the_quantile(
  self,
  wanted: Quantile,
  rounding: Round,
  lower: Set<(Int, Int)>,
) -> Bool fails Problem {
  claim if succeeds and @is_spared(lower) { result }

  @agrees(@sound.pair_quantile(wanted, rounding, lower))
}

pub fn NanRun.spares_the_quantiles(
  self,
  wanted: [Quantile],
  rounding: Round,
  lower: Set<(Int, Int)>,
) -> Bool fails Problem {
  claim if succeeds and @is_spared(lower) { result }

  @agrees(@sound.pair_quantiles(wanted, rounding, lower))
}

pub fn NanRun.spares_the_ranks(self, lower: Set<(Int, Int)>) -> Bool fails Problem {
  claim if succeeds and @is_spared(lower) { result }

  @agrees(@sound.pair_ranks(lower))
}

pub fn NanRun.spares_the_verdicts(
  self,
  usual: UsualRange,
  lower: Set<(Int, Int)>,
  far: Set<(Int, Int, Int)>,
) -> Bool fails Problem {
  claim if succeeds and @is_spared(lower) { result }

  @agrees(@sound.pair_verdicts(usual, lower, far))
}

pub fn NanRun.spares_the_replacements(
  self,
  usual: UsualRange,
  lower: Set<(Int, Int)>,
  far: Set<(Int, Int, Int)>,
  longest_gap: GapLength,
) -> Bool fails Problem {
  claim if succeeds and @is_spared(lower) { result }

  @agrees(@sound.pair_replacements(usual, lower, far, longest_gap))
}

// Whether any answer that the feed hands back for `position` is the one that's listed.
fn NanRun.agrees<A: Owned + Equal>(self, pair: Pair<A>) -> Bool fails Problem {
  proved require @sound.matches(pair)
  claim if succeeds and @is_spared_by(pair.job.before) { result }

  (sound, job) = (@sound, pair.job)
  spoiled = Run { ..sound, items: @with_nans }
  handed = spoiled.follow(job)
  proof sound.has_the_marks_of(spoiled)
  prove every due in handed {
    if due.position == @position and @is_spared_by(job.before) {
      is_answer(due, job, sound.reach(), sound.min_readings(), sound.items, sound.marks())
    }
  } by {
    @spares_an_answer(due, job)
  }

  handed.all(due => due.position != @position or due.answer == pair.listed[due.position])
}
