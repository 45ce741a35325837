// What the search needs to know of a partial agenda, and when one clearly beats another.
//
// Ending early isn't always best. If an expert arrives late, there has to be a pause somewhere, and
// it's cheapest where the fewest people wait through it. So a partial agenda stands for a range of
// ends, which it reaches by stretching one of its pauses.
import ./clock { Length, Minute }

pub data Partial {
  end: Minute,
  waiting: Int,        // everyone's waiting up to `end`
  latest_end: Minute,  // how far the pause can be stretched
  stretch_cost: Size,  // how many experts wait through that pause
  present: Size,       // how many have joined, and can't leave yet
} where end <= latest_end, stretch_cost <= present

// The least waiting with which the next item can start at `start`. The earlier pause is stretched
// as far as it goes, and a new pause makes up the rest.
pub fn Partial.waiting_until(self, start: Minute) -> Int {
  require start >= @end
  claim result == cost(self, start)

  stretched = min(start, @latest_end)
  @waiting + @stretch_cost * (stretched - @end) + @present * (start - stretched)
}

// Compares two partial agendas that have held the same issues. From `last_arrival` on, no issue
// that's left is held up by an expert who hasn't arrived, so there's no need to pause past it.
pub fn Partial.beats(self, other: Partial, last_arrival: Minute) -> Bool {
  require @present == other.present
  require other.latest_end <= max(other.end, last_arrival)

  // Whenever the loser could start its next item, the winner can start it with no more waiting,
  // either then or at an earlier time when everyone has arrived.
  claim if result {
    @end <= other.end and every start: Minute {
      if start >= other.end {
        cost(self, min(start, max(@end, last_arrival))) <= cost(other, start)
      }
    }
  }

  if @end > other.end { return false }
  enough = max(@end, last_arrival)
  prove every start: Minute {
    if start >= other.end and is_ahead_at_both_ends(self, other, enough) {
      cost(self, min(start, enough)) <= cost(other, start)
    }
  } by {
    stays_ahead(self, other, enough, start)
  }

  @waiting_until(min(other.end, enough)) <= other.waiting
    and @waiting_until(min(other.latest_end, enough)) <= other.waiting_until(other.latest_end)
}

// `waiting_until`, for any time.
spec fn cost(partial: Partial, start: Int) -> Int {
  if start <= partial.latest_end {
    partial.waiting + partial.stretch_cost * (start - partial.end)
  } else {
    partial.waiting
      + partial.stretch_cost * (partial.latest_end - partial.end)
      + partial.present * (start - partial.latest_end)
  }
}

spec fn is_ahead_at_both_ends(a: Partial, b: Partial, enough: Int) -> Bool {
  cost(a, min(b.end, enough)) <= b.waiting
    and cost(a, min(b.latest_end, enough)) <= cost(b, b.latest_end)
}

// Between b's two ends, its cost is a straight line and a's only bends upward. After them, b's
// rises as fast as any can.
proof fn stays_ahead(a: Partial, b: Partial, enough: Int, start: Int) {
  require a.present == b.present,
    a.end <= b.end,
    a.end <= enough,
    b.latest_end <= max(b.end, enough)
  claim if start >= b.end and is_ahead_at_both_ends(a, b, enough) {
    cost(a, min(start, enough)) <= cost(b, start)
  }

  if start >= b.latest_end {
    rises_slowly(a, min(b.latest_end, enough), min(start, enough))
  }
}

proof fn rises_slowly(a: Partial, from: Int, to: Int) {
  require from <= to
  claim cost(a, to) - cost(a, from) <= a.present * (to - from)
}

// An item that could come next.
pub data Next {
  minutes: Length,
  earliest_start: Minute,
  latest_end: Int,
  idle: Size,            // how many experts wait through it
  present: Size,         // how many can't leave after it
  last_arrival: Minute,  // for the issues that are left after it
}

// Passes `offer` each way to add an item: by stretching the earlier pause, and by a new one.
pub fn Partial.extend(self, next: Next, offer: fn(Partial)) {
  first = max(@end, next.earliest_start)
  last = next.latest_end - next.minutes
  if first > last { return }
  if first < @latest_end {
    offer(@followed_by(next, first, min(last, @latest_end), @stretch_cost))
  }

  if last >= @latest_end {
    offer(@followed_by(next, max(first, @latest_end), last, @present))
  }
}

// Adds an item that starts from `first` to `last`, where each minute's delay costs `delay_cost`.
fn Partial.followed_by(self, next: Next, first: Minute, last: Minute, delay_cost: Size) -> Partial {
  end = first + next.minutes
  waiting = @waiting_until(first) + next.idle * next.minutes
  latest_end = min(last + next.minutes, next.last_arrival)
  if delay_cost < next.present and end < latest_end {
    Partial { end, waiting, latest_end, stretch_cost: delay_cost, present: next.present }
  } else {
    // A later pause would cost no more, or will never be needed.
    Partial { end, waiting, latest_end: end, stretch_cost: 0, present: next.present }
  }
}
