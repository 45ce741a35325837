// What the search needs to know of a partial agenda, and when one clearly beats another.
//
// Ending early isn't always best. An issue isn't ready until its experts have arrived and any fixed
// time has come. If that calls for a pause, it's cheapest where the fewest people wait through it.
// So a partial agenda stands for a range of ends, which it reaches by stretching one of its pauses.
import ./clock { Length, Minute }

pub data Partial {
  end: Minute,
  waiting: Int,        // everyone's waiting up to `end`
  latest_end: Minute,  // how far the pause can be stretched
  stretch_cost: Size,  // how many experts wait through that pause
  present: Size,       // how many have joined, and can't leave yet
} where end <= latest_end, stretch_cost <= present

// The least waiting with which the next item can start at `start`. The earlier pause is stretched
// as far as it goes, and a new pause makes up the rest.
pub fn Partial.waiting_until(self, start: Minute) -> Int {
  require start >= @end
  claim result == cost(self, start)

  stretched = min(start, @latest_end)
  @waiting + @stretch_cost * (stretched - @end) + @present * (start - stretched)
}

// Whether this is as good as a real agenda of the same issues, which has `waiting` at `now`. It can
// go on with no more waiting, either then or at an earlier time when every issue that's left is
// ready.
pub spec fn Partial.matches(self, now: Int, waiting: Int, all_ready_at: Int) -> Bool {
  claim if result { @waiting <= waiting }

  @end <= now and cost(self, min(now, max(@end, all_ready_at))) <= waiting
}

// Compares two partial agendas that have held the same issues. From `all_ready_at` on, no issue
// that's left is held up by a fixed time or by an expert who hasn't arrived, so there's no need to
// pause past it.
pub fn Partial.beats(self, other: Partial, all_ready_at: Minute) -> Bool {
  require @present == other.present
  require other.latest_end <= max(other.end, all_ready_at)
  claim if result { @outdoes(other, all_ready_at) }

  if @end > other.end { return false }
  enough = max(@end, all_ready_at)
  prove every start: Minute {
    if start >= other.end and is_ahead_at_both_ends(self, other, enough) {
      cost(self, min(start, enough)) <= cost(other, start)
    }
  } by {
    stays_ahead(self, other, enough, start)
  }

  @waiting_until(min(other.end, enough)) <= other.waiting
    and @waiting_until(min(other.latest_end, enough)) <= other.waiting_until(other.latest_end)
}

// Nothing is lost by dropping a partial agenda that another beats.
pub proof fn winner_matches_too(
  winner: Partial,
  loser: Partial,
  all_ready_at: Minute,
  now: Int,
  waiting: Int,
) {
  require winner.outdoes(loser, all_ready_at), loser.matches(now, waiting, all_ready_at)

  about winner.outdoes(loser, all_ready_at), loser.matches(now, waiting, all_ready_at)
  claim winner.matches(now, waiting, all_ready_at)
}

// Whenever the loser could start its next item, the winner can start it with no more waiting,
// either then or at an earlier time when every issue that's left is ready.
pub spec fn Partial.outdoes(self, loser: Partial, all_ready_at: Int) -> Bool {
  @end <= loser.end and every start: Minute {
    if start >= loser.end {
      cost(self, min(start, max(@end, all_ready_at))) <= cost(loser, start)
    }
  }
}

// `waiting_until`, for any time.
spec fn cost(partial: Partial, start: Int) -> Int {
  if start <= partial.latest_end {
    partial.waiting + partial.stretch_cost * (start - partial.end)
  } else {
    partial.waiting
      + partial.stretch_cost * (partial.latest_end - partial.end)
      + partial.present * (start - partial.latest_end)
  }
}

spec fn is_ahead_at_both_ends(a: Partial, b: Partial, enough: Int) -> Bool {
  cost(a, min(b.end, enough)) <= b.waiting
    and cost(a, min(b.latest_end, enough)) <= cost(b, b.latest_end)
}

// Between b's two ends, its cost is a straight line and a's only bends upward. After them, b's
// rises as fast as any can.
proof fn stays_ahead(a: Partial, b: Partial, enough: Int, start: Int) {
  require a.present == b.present,
    a.end <= b.end,
    a.end <= enough,
    b.latest_end <= max(b.end, enough)
  claim if start >= b.end and is_ahead_at_both_ends(a, b, enough) {
    cost(a, min(start, enough)) <= cost(b, start)
  }

  if start >= b.latest_end {
    rises_slowly(a, min(b.latest_end, enough), min(start, enough))
  }
}

proof fn rises_slowly(a: Partial, from: Int, to: Int) {
  require from <= to
  claim cost(a, to) - cost(a, from) <= a.present * (to - from)
}

// An item that could come next.
pub data Next {
  minutes: Length,
  earliest_start: Minute,
  latest_end: Int,
  idle: Size,            // how many experts wait through it
  present: Size,         // how many can't leave after it
  all_ready_at: Minute,  // for the issues that are left after it
}

// The two ways to add an item: by stretching the earlier pause, and by a new one.
pub fn Partial.extend(self, next: Next) -> [Partial?; 2] {
  claim every way in result {
    if way is some(longer) { longer.present == next.present }
  }

  claim are_all_ways(self, next, result)

  first = max(@end, next.earliest_start)
  last = next.latest_end - next.minutes
  var ways: [Partial?; 2] = [none, none]
  if first > last { return ways }
  if first < @latest_end {
    ways[0] = @followed_by(next, first, min(last, @latest_end), @stretch_cost)
  }

  if last >= @latest_end {
    ways[1] = @followed_by(next, max(first, @latest_end), last, @present)
  }

  ways
}

// Whenever the item starts, one of the ways matches that.
pub spec fn are_all_ways(before: Partial, next: Next, ways: [Partial?]) -> Bool {
  every start in max(before.end, next.earliest_start)..=next.latest_end - next.minutes {
    any way in ways {
      way is some(longer) and matches_start(before, next, start, longer)
    }
  }
}

spec fn matches_start(before: Partial, next: Next, start: Int, longer: Partial) -> Bool {
  waiting = cost(before, start) + next.idle * next.minutes
  longer.matches(start + next.minutes, waiting, next.all_ready_at)
}

// If a partial agenda matches a real one, then one of its ways matches that after the next item.
pub proof fn one_way_matches(
  before: Partial,
  all_ready_at: Int,
  now: Int,
  waiting: Int,
  next: Next,
  start: Int,
  ways: [Partial?],
) {
  require before.matches(now, waiting, all_ready_at), are_all_ways(before, next, ways)
  require max(now, next.earliest_start) <= start <= next.latest_end - next.minutes
  require max(next.earliest_start, next.all_ready_at) <= all_ready_at

  spec later_waiting = waiting + before.present * (start - now) + next.idle * next.minutes
  claim any way in ways {
    way is some(longer) and longer.matches(start + next.minutes, later_waiting, next.all_ready_at)
  }

  enough = max(before.end, all_ready_at)
  own_start = min(start, enough)
  rises_slowly(before, min(now, enough), own_start)
}

// Adds an item that starts from `first` to `last`, where each minute's delay costs `delay_cost`.
fn Partial.followed_by(self, next: Next, first: Minute, last: Minute, delay_cost: Size) -> Partial {
  proved require if first < @latest_end {
    last <= @latest_end and delay_cost == @stretch_cost
  } else {
    delay_cost == @present
  }

  claim result.present == next.present
  claim every start in first..=last { matches_start(self, next, start, result) }

  end = first + next.minutes
  waiting = @waiting_until(first) + next.idle * next.minutes
  latest_end = min(last + next.minutes, next.all_ready_at)
  if delay_cost < next.present and end < latest_end {
    Partial { end, waiting, latest_end, stretch_cost: delay_cost, present: next.present }
  } else {
    // A later pause would cost no more, or will never be needed.
    Partial { end, waiting, latest_end: end, stretch_cost: 0, present: next.present }
  }
}
