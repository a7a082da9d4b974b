// Pairs each job with the call on lists of the same name, for the rules about feeds and about NaNs.

part of proved

// A job, and the answers that its call gives on a run's items.
data Pair<A> { job: Job<Int, A>, window: Window, listed: List<A?> }

// Whether the job gives the listed answer wherever it's shown the list's window.
spec fn Run.matches<A: Equal>(self, pair: Pair<A>) -> Bool {
  Pair { job, window, .. } = pair
  @is_measured_as(window) and pair.listed.size == @items.size and every view: View<Int> {
    if is_order(@items, job.before)
        and view.shows(@items, window, job.before)
        and view.knows_its_gap(@items, job.longest_gap) {
      job.answer(view) == pair.listed[view.position]
    }
  }
}

spec fn compares_by<A>(job: Job<Int, A>, lower: Set<(Int, Int)>) -> Bool {
  every a: Int {
    every b: Int { job.before(a, b) == is_lower_in(a, b, lower) }
  }
}

fn Run.pair_medians(self, lower: Set<(Int, Int)>) -> Pair<Int> fails Problem {
  claim if @is_sound(lower) { succeeds }
  claim if succeeds { @matches(result) and compares_by(result.job, lower) }

  (job, window) = (Job.medians(is_lower_in(_, _, lower)), @window())
  listed = rolling.medians(@items, window, job.before)
  prove every view: View<Int> {
    if is_order(@items, job.before) and view.shows(@items, window, job.before) {
      job.answer(view) == listed[view.position]
    }
  } by {
    view.gives_places(@items, window, job.before)
  }

  Pair { job, window, listed }
}

fn Run.pair_quantile(self, wanted: Quantile, rounding: Round, lower: Set<(Int, Int)>) -> Pair<Int>
    fails Problem {
  claim if @is_sound(lower) { succeeds }
  claim if succeeds { @matches(result) and compares_by(result.job, lower) }

  (job, window) = (Job.quantile(wanted, is_lower_in(_, _, lower), rounding), @window())
  listed = rolling.quantile(@items, window, wanted, job.before, rounding)
  prove every view: View<Int> {
    if is_order(@items, job.before) and view.shows(@items, window, job.before) {
      job.answer(view) == listed[view.position]
    }
  } by {
    view.gives_places(@items, window, job.before)
  }

  Pair { job, window, listed }
}

fn Run.pair_quantiles(
  self,
  wanted: [Quantile],
  rounding: Round,
  lower: Set<(Int, Int)>,
) -> Pair<List<Int>> fails Problem {
  claim if @is_sound(lower) { succeeds }
  claim if succeeds { @matches(result) and compares_by(result.job, lower) }

  (job, window) = (Job.quantiles(wanted, is_lower_in(_, _, lower), rounding), @window())
  listed = rolling.quantiles(@items, window, wanted, job.before, rounding)
  prove every view: View<Int> {
    if is_order(@items, job.before) and view.shows(@items, window, job.before) {
      job.answer(view) == listed[view.position]
    }
  } by {
    view.has_the_only_quantiles(listed[view.position], @items, window, wanted, job.before, rounding)
  }

  Pair { job, window, listed }
}

fn Run.pair_ranks(self, lower: Set<(Int, Int)>) -> Pair<Rank> fails Problem {
  claim if @is_sound(lower) { succeeds }
  claim if succeeds { @matches(result) and compares_by(result.job, lower) }

  (job, window) = (Job.ranks(is_lower_in(_, _, lower)), @window())
  listed = rolling.ranks(@items, window, job.before)
  prove every view: View<Int> {
    if is_order(@items, job.before) and view.shows(@items, window, job.before) {
      job.answer(view) == listed[view.position]
    }
  } by {
    view.gives_places(@items, window, job.before)
    view.has_the_only_rank(listed[view.position], @items, window, job.before)
  }

  Pair { job, window, listed }
}

fn Run.pair_verdicts(
  self,
  usual: UsualRange,
  lower: Set<(Int, Int)>,
  far: Set<(Int, Int, Int)>,
) -> Pair<Verdict> fails Problem {
  claim if @is_sound(lower) { succeeds }
  claim if succeeds { @matches(result) and compares_by(result.job, lower) }

  (job, window) =
    (Job.flag_outliers(usual, is_lower_in(_, _, lower), is_far_in(_, _, _, far)), @window())
  listed =
    list_verdicts(@items, window, usual, job.before, (x, low, high) => is_far_in(x, low, high, far))
  prove every view: View<Int> {
    if is_order(@items, job.before) and view.shows(@items, window, job.before) {
      job.answer(view) == listed[view.position]
    }
  } by {
    view.gives_places(@items, window, job.before)
  }

  Pair { job, window, listed }
}

fn Run.pair_replacements(
  self,
  usual: UsualRange,
  lower: Set<(Int, Int)>,
  far: Set<(Int, Int, Int)>,
  longest_gap: GapLength,
) -> Pair<Int> fails Problem {
  claim if @is_sound(lower) { succeeds }
  claim if succeeds { @matches(result) and compares_by(result.job, lower) }

  job = Job.replace_outliers(usual, is_lower_in(_, _, lower), is_far_in(_, _, _, far), longest_gap)
  window = @window()
  listed = list_cleaned(
    @items,
    window,
    usual,
    job.before,
    (x, low, high) => is_far_in(x, low, high, far),
    longest_gap,
  )
  prove every view: View<Int> {
    if is_order(@items, job.before)
        and view.shows(@items, window, job.before)
        and view.knows_its_gap(@items, longest_gap) {
      job.answer(view) == listed[view.position]
    }
  } by {
    view.gives_places(@items, window, job.before)
  }

  Pair { job, window, listed }
}
