// The rules that a user relies on for feeds. Each function here runs a real feed.

part of proved

import ./jobs { View, is_far_in, is_lower_in }
import ./places { is_order }
import ./reaches { Reach }
import ./rolling { Due, Feed, Job, Problem, Rank, TimedFeed, Verdict }
import ./streams { Stream, frames, is_answer }
import ./trees

// Any kind of window. If `needing` is none, it's left with its own default.
pub type Shape =
  | trailing(size: Count, needing: Count?)
  | centered(size: Count, needing: Count?)
  | trailing_time(length: Duration, needing: Count?)
  | centered_time(radius: Duration, needing: Count?)

// A feed is given the first `sent` of the items. If that's none, it's given them all and finished.
pub data Run { shape: Shape, items: List<Int?>, times: List<Moment>, sent: Size? }
  where times.size == items.size
    and times.is_sorted()
    and (sent else 0) <= items.size
    and match shape {
      :trailing_time(length, _) => length > 0s
      :centered_time(radius, _) => radius >= 0s
      else => true
    }

// Whether `position` is due once the first `sent` items have come.
spec fn Run.is_due(self, position: Int, sent: Int) -> Bool {
  0 <= position < sent <= @items.size and match @shape {
    :trailing(_, _) | :trailing_time(_, _) => true
    :centered(size, _) => count_readings(@items[position + 1..sent]) >= (size - 1) / 2
    :centered_time(radius, _) => @times[sent - 1] - @times[position] > radius
  }
}

// Whether the missing item at `position` would be filled if the first `sent` items were all, but no
// reading among them has ended its gap.
spec fn Run.is_undecided(self, position: Int, sent: Int, longest_gap: Int) -> Bool {
  0 <= sent <= @items.size
    and @reach()
      .is_undecided(@items[..sent], @marks()[..sent], position, @min_readings(), longest_gap)
}

// All that the feed hands back.
fn Run.follow<A: Owned>(self, job: Job<Int, A>) -> List<Due<A>> fails Problem {
  // A sound comparison is never refused.
  claim if is_order(@items, job.before) { succeeds }

  // Each position comes once, in order, and just when it's due.
  claim if succeeds {
    result.size <= @items.size
      and (every position, due in result { due.position == position })
      and every position in 0..@items.size {
        (position < result.size)
          == (@sent is none
            or (@is_due(position, @sent else 0) and every earlier in 0..=position {
              not @is_undecided(earlier, @sent else 0, job.longest_gap)
            }))
      }
  }

  // Filling never holds back a real reading, and a job that doesn't fill holds back nothing.
  claim every position, item in @items {
    if succeeds and (item is not none or job.longest_gap == 0) {
      (position < result.size) == (@sent is none or @is_due(position, @sent else 0))
    }
  }

  claim if succeeds {
    every due in result {
      is_answer(due, job, @reach(), @min_readings(), @items, @marks())
    }
  }

  var feed = @feed(job), handed = List<Due<A>>()
  for sent in 0..(@sent else @items.size) {
    invariant @has_fed(feed, job, sent) and handed.size == feed.stream().answered
    invariant every position in 0..handed.size { @is_settled(position, sent, job.longest_gap) }
    invariant not @is_settled(handed.size, sent, job.longest_gap)
    invariant every position, due in handed {
      due.position == position and is_answer(due, job, @reach(), @min_readings(), @items, @marks())
    }

    proof places.is_order_so_far(@items[..sent] + [@items[sent]], @items, job.before)
    proof @is_due_by_marks(sent + 1)
    prove every position in 0..handed.size { @is_settled(position, sent + 1, job.longest_gap) } by {
      @stays_settled(position, sent, job.longest_gap)
    }

    due = @push(edit feed, job, sent)
    prove every one in due {
      is_answer(one, job, @reach(), @min_readings(), @items, @marks())
    } by {
      @stays_an_answer(one, job, sent + 1)
    }

    handed.append(due)
  }

  if @sent is none { handed.append(feed.finish()) }
  handed
}

type AnyFeed<A: Owned> = by_count(Feed<Int, A>) | by_time(TimedFeed<Int, A>)

fn Run.feed<A: Owned>(self, job: Job<Int, A>) -> AnyFeed<A> {
  claim @has_fed(result, job, 0) and result.stream().answered == 0

  match @shape {
    :trailing(size, needing) => :by_count(Feed.trailing(size, job, needing))
    :centered(size, needing) => :by_count(Feed.centered(size, job, needing))
    :trailing_time(length, none) => :by_time(TimedFeed.trailing(length, job))
    :centered_time(radius, none) => :by_time(TimedFeed.centered(radius, job))
    :trailing_time(length, some(needing)) => :by_time(TimedFeed.trailing(length, job, needing))
    :centered_time(radius, some(needing)) => :by_time(TimedFeed.centered(radius, job, needing))
  }
}

fn Run.push<A: Owned>(self, edit feed: AnyFeed<A>, job: Job<Int, A>, sent: Size) -> List<Due<A>>
    fails Problem {
  proved require sent < @items.size and @has_fed(feed, job, sent)
  claim if is_order(@items[..sent] + [@items[sent]], job.before) { succeeds }
  claim if succeeds {
    @has_fed(feed, job, sent + 1)
      and feed.stream().has_handed(result, (old feed).stream().answered)
      and (every position in (old feed).stream().answered..feed.stream().answered {
        @is_settled(position, sent + 1, job.longest_gap)
      })
      and not @is_settled(feed.stream().answered, sent + 1, job.longest_gap)
  }

  proof @has_its_marks()
  proof @is_due_by_marks(sent + 1)
  match edit feed {
    :by_count(counted) => counted.push(@items[sent])
    :by_time(timed) => timed.push(@times[sent], @items[sent])
  }
}

fn AnyFeed.finish(take self) -> List<Due<A>> {
  match take self {
    :by_count(feed) => feed.finish()
    :by_time(feed) => feed.finish()
  }
}

// The same window, for a list.
fn Run.window(self) -> Window fails Problem {
  claim succeeds and result.fits(@items.size) and @is_measured_as(result)

  proof @has_its_marks()
  (window, needing) = match @shape {
    :trailing(size, needing) => (Window.trailing(size), needing)
    :centered(size, needing) => (Window.centered(size), needing)
    :trailing_time(length, needing) => (Window.trailing_time(@times, length), needing)
    :centered_time(radius, needing) => (Window.centered_time(@times, radius), needing)
  }

  if needing is some(count) { window.needing(count) } else { window }
}

// With a sound comparison, each answer that a feed hands back is the one that the whole list gets.
// That's stated for each job in turn, where the table `lower` can stand for any comparison.
pub fn Run.has_the_medians_of_a_list(self, lower: Set<(Int, Int)>) -> Bool fails Problem {
  claim if @is_sound(lower) { succeeds and result }

  @agrees(@pair_medians(lower))
}

pub fn Run.has_the_quantile_of_a_list(
  self,
  wanted: Quantile,
  rounding: Round,
  lower: Set<(Int, Int)>,
) -> Bool fails Problem {
  claim if @is_sound(lower) { succeeds and result }

  @agrees(@pair_quantile(wanted, rounding, lower))
}

pub fn Run.has_the_quantiles_of_a_list(
  self,
  wanted: [Quantile],
  rounding: Round,
  lower: Set<(Int, Int)>,
) -> Bool fails Problem {
  claim if @is_sound(lower) { succeeds and result }

  @agrees(@pair_quantiles(wanted, rounding, lower))
}

pub fn Run.has_the_ranks_of_a_list(self, lower: Set<(Int, Int)>) -> Bool fails Problem {
  claim if @is_sound(lower) { succeeds and result }

  @agrees(@pair_ranks(lower))
}

pub fn Run.has_the_verdicts_of_a_list(
  self,
  usual: UsualRange,
  lower: Set<(Int, Int)>,
  far: Set<(Int, Int, Int)>,
) -> Bool fails Problem {
  claim if @is_sound(lower) { succeeds and result }

  @agrees(@pair_verdicts(usual, lower, far))
}

pub fn Run.has_the_replacements_of_a_list(
  self,
  usual: UsualRange,
  lower: Set<(Int, Int)>,
  far: Set<(Int, Int, Int)>,
  longest_gap: GapLength,
) -> Bool fails Problem {
  claim if @is_sound(lower) { succeeds and result }

  @agrees(@pair_replacements(usual, lower, far, longest_gap))
}

spec fn Run.is_sound(self, lower: Set<(Int, Int)>) -> Bool {
  is_order(@items, (a, b) => is_lower_in(a, b, lower))
}

// Whether each answer that the feed hands back is the one that's listed.
fn Run.agrees<A: Owned + Equal>(self, pair: Pair<A>) -> Bool fails Problem {
  proved require @matches(pair)
  claim if is_order(@items, pair.job.before) { succeeds and result }

  @follow(pair.job).all(due => due.answer == pair.listed[due.position])
}

// Even if the tables are no order at all, a feed returns or refuses each item. It only recurses
// down a balanced tree, and only runs out of positions after 2^56 items.
pub fn Run.with_any_comparison(
  self,
  times: [Moment],
  call: Call,
  one: Quantile,
  several: [Quantile],
  rounding: Round,
  usual: UsualRange,
  lower: Set<(Int, Int)>,
  far: Set<(Int, Int, Int)>,
  longest_gap: GapLength,
) {
  claim never panics except ["deep recursion", Stream.next_position]
  claim terminates

  (before, is_far) = (is_lower_in(_, _, lower), is_far_in(_, _, _, far))
  match call {
    :medians => @offer_all(Job.medians(before), times)
    :quantile => @offer_all(Job.quantile(one, before, rounding), times)
    :quantiles => @offer_all(Job.quantiles(several, before, rounding), times)
    :ranks => @offer_all(Job.ranks(before), times)
    :flag_outliers => @offer_all(Job.flag_outliers(usual, before, is_far), times)
    :replace_outliers => @offer_all(Job.replace_outliers(usual, before, is_far, longest_gap), times)
  }
}

// Offers the items at these times, which may be out of order, and carries on after any refusal.
fn Run.offer_all<A: Owned>(self, job: Job<Int, A>, times: [Moment]) {
  var feed = @feed(job)
  for at in 0..min(@items.size, times.size) {
    _ = feed.offer(times[at], @items[at]) catch _ { continue }
  }

  _ = feed.finish()
}

fn AnyFeed.offer(edit self, time: Moment, item: Int?) -> List<Due<A>> fails Problem {
  match edit self {
    :by_count(feed) => feed.push(item)
    :by_time(feed) => feed.push(time, item)
  }
}
