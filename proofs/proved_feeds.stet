part of proved

spec fn AnyFeed.stream(self) -> Stream<Int, A> {
  match self {
    :by_count(feed) => feed.stream
    :by_time(feed) => feed.stream
  }
}

spec fn Run.is_by_count(self) -> Bool { @shape is :trailing(_, _) | :centered(_, _) }

spec fn Run.min_readings(self) -> Int {
  match @shape {
    :trailing(size, needing) | :centered(size, needing) => needing else size
    :trailing_time(_, needing) | :centered_time(_, needing) => needing else 1
  }
}

// A feed's reach is proved against this, so it doesn't use the sums in reaches.stet.
spec fn Run.reach(self) -> Reach {
  match @shape {
    :trailing(size, _) => Reach { back: size - 1, ahead: 0, delay: 0 }
    :centered(size, _) => Reach { back: size / 2, ahead: (size - 1) / 2, delay: (size - 1) / 2 }
    :trailing_time(length, _) => Reach { back: length.micros() - 1, ahead: -1, delay: 0 }
    :centered_time(radius, _) => Reach {
      back: radius.micros(),
      ahead: radius.micros(),
      delay: radius.micros() + 1,
    }
  }
}

spec fn Run.marks(self) -> [Int] {
  claim result.size == @items.size

  range_list(0, @items.size).map(position => @mark(position))
}

spec fn Run.mark(self, position: Int) -> Int {
  if not 0 <= position < @items.size { return 0 }
  if @is_by_count() { count_readings(@items[..position + 1]) } else { @times[position].micros() }
}

proof fn Run.has_its_marks(self) {
  claim every position in 0..@items.size { @marks()[position] == @mark(position) }
  claim every later in 0..@items.size {
    every earlier in 0..=later {
      @marks()[earlier] <= @marks()[later]
        and (not @is_by_count()
          or @marks()[later] - @marks()[earlier] == count_readings(@items[earlier + 1..later + 1]))
    }
  }
}

// Whether the feed was made for this run, and has taken its first `sent` items.
spec fn Run.has_fed<A: Owned>(self, feed: AnyFeed<A>, job: Job<Int, A>, sent: Int) -> Bool {
  stream = feed.stream()
  0 <= sent <= @items.size
    and (feed is :by_count(_)) == @is_by_count()
    and stream.reach == @reach()
    and stream.min_readings == @min_readings()
    and identical(stream.job, job)
    and stream.items == @items[..sent]
    and stream.marks == @marks()[..sent]
}

spec fn Run.is_measured_as(self, window: Window) -> Bool {
  window.min_readings == @min_readings() and every position in 0..@items.size {
    every other in 0..@items.size {
      window.reaches(@items, position, other) == @reach().covers(@marks(), position, other)
    }
  }
}

proof fn Run.is_due_by_marks(self, sent: Int) {
  require 1 <= sent <= @items.size
  claim every position in 0..sent {
    @is_due(position, sent) == @reach().is_due(@marks()[..sent], position)
      and (@is_due(position, sent) or not @is_due(position, sent - 1))
  }
}

spec fn Run.is_settled(self, position: Int, sent: Int, longest_gap: Int) -> Bool {
  @is_due(position, sent) and not @is_undecided(position, sent, longest_gap)
}

proof fn Run.stays_settled(self, position: Int, sent: Int, longest_gap: Int) {
  spec (so_far, longer) = (@items[..sent], @items[..sent + 1])

  require 1 <= sent < @items.size, @is_settled(position, sent, longest_gap)

  claim @is_settled(position, sent + 1, longest_gap)

  @has_its_marks()
  @is_due_by_marks(sent + 1)
  gaps.more_items_only_lengthen(so_far, longer, position, longest_gap)
  prove @reach().count_held(longer, @marks()[..sent + 1], position)
    == @reach().count_held(so_far, @marks()[..sent], position)
}

// Once a position is due, no later reading can be in its window.
proof fn Run.stays_an_answer<A>(self, due: Due<A>, job: Job<Int, A>, sent: Int) {
  require 0 <= sent <= @items.size, @reach().is_due(@marks()[..sent], due.position)
  require not @is_undecided(due.position, sent, job.longest_gap)
  require is_answer(due, job, @reach(), @min_readings(), @items[..sent], @marks()[..sent])
  claim is_answer(due, job, @reach(), @min_readings(), @items, @marks())

  prove every view: View<Int> {
    if view.position == due.position
        and view.min_readings == @min_readings()
        and frames(@reach(), view, @items[..sent], @marks()[..sent], job.before)
        and view.knows_its_gap(@items[..sent], job.longest_gap) {
      frames(@reach(), view, @items, @marks(), job.before)
        and view.knows_its_gap(@items, job.longest_gap)
    }
  } by {
    @has_its_marks()
    trees.stays_sorted(view.sorted.entries(), @items[..sent], @items, job.before)
    streams.counts_entries(
      @reach(),
      view.sorted.entries(),
      @items[..sent],
      @marks()[..sent],
      view.position,
    )
    gaps.more_items_only_lengthen(@items[..sent], @items, view.position, job.longest_gap)
  }
}
