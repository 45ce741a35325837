// Why `least_to_come` is never more than the waiting that's to come.
//
// When the smallest shares go first, each two experts add the smaller of their shares to the stays.
// That form needs no sorting, so it can be followed as the legs are added, from the last one back.
// An item adds to a pair only if it needs both of them, or needs one while the other waits.
part of problem

spec fn overlap(experts: [Int], share: fn(Int) -> Int, own: Int) -> Int {
  experts.sum(other => min(own, share(other)))
}

// This counts each pair twice, and each expert's own share twice.
spec fn twice_stays(experts: [Int], share: fn(Int) -> Int) -> Int {
  experts.sum(expert => share(expert) + overlap(experts, share, share(expert)))
}

proof fn largest_leaves_last(shares: [Int], largest: Int) {
  require every share in shares { share <= largest }
  claim twice_stays(shares + [largest], it => it)
    == twice_stays(shares, it => it) + 2 * (shares.sum() + largest)

  longer = shares + [largest]
  prove every share in shares {
    overlap(longer, it => it, share) == overlap(shares, it => it, share) + share
  }
}

proof fn order_is_ignored(a: [Int], b: [Int]) {
  require is_permutation(a, b)
  claim twice_stays(a, it => it) == twice_stays(b, it => it)
}

proof fn zeros_add_nothing(shares: [Int]) {
  require every share in shares { share >= 0 }

  spec kept = shares.filter(share => share > 0)
  claim twice_stays(kept, it => it) == twice_stays(shares, it => it)
}

proof fn only_shares_count(experts: [Int], share: fn(Int) -> Int, shares: [Int]) {
  require shares == experts.map(share)
  claim twice_stays(shares, it => it) == twice_stays(experts, share)
}

// Each sharer's share rises by `rise`, and any other expert who has a share is idle.
proof fn stays_rise_slowly(
  experts: [Int],
  before: fn(Int) -> Int,
  after: fn(Int) -> Int,
  is_sharer: fn(Int) -> Bool,
  is_idle: fn(Int) -> Bool,
  rise: Int,
) {
  require rise >= 0,
    every expert in experts {
      before(expert) >= 0
        and after(expert) == before(expert) + (if is_sharer(expert) { rise } else { 0 })
        and (before(expert) == 0 or is_sharer(expert) or is_idle(expert))
    }

  spec sharers = experts.count(is_sharer)
  spec idle = experts.count(is_idle)
  claim twice_stays(experts, after)
    <= twice_stays(experts, before) + rise * sharers * (sharers + 1 + 2 * idle)

  for_sharer = rise + sharers * rise + idle * rise
  for_idle = sharers * rise
  prove every expert in experts {
    after(expert) + overlap(experts, after, after(expert))
      <= before(expert)
        + overlap(experts, before, before(expert))
        + (if is_sharer(expert) { for_sharer } else { 0 })
        + (if is_idle(expert) { for_idle } else { 0 })
  } by {
    was = before(expert)
    now = after(expert)
    sums.sum_rises_at_most(
      experts,
      other => min(was, before(other)),
      other => min(now, after(other)),
      is_sharer,
      if is_sharer(expert) or is_idle(expert) { rise } else { 0 },
      is_idle,
      if is_sharer(expert) { rise } else { 0 },
    )
  }

  sums.sum_rises_at_most(
    experts,
    expert => before(expert) + overlap(experts, before, before(expert)),
    expert => after(expert) + overlap(experts, after, after(expert)),
    is_sharer,
    for_sharer,
    is_idle,
    for_idle,
  )
}

pub spec fn sharer_count(item: Item, present: BitSet) -> Int {
  item.experts.count(expert => present.has(expert))
}

pub spec fn is_among(present: BitSet, expert: Int) -> Bool {
  0 <= expert < 1 << 56 and present.has(expert)
}

pub proof fn counts_sharers(problem: Problem, at: Int, present: BitSet) {
  require 0 <= at < problem.items.size

  spec item = problem.items[at]
  claim sharer_count(item, present) == range_list(0, problem.expert_count)
    .count(expert => is_among(present, expert) and item.needs(expert))

  experts = range_list(0, problem.expert_count)
  prove every wanted in item.experts { experts[wanted] == wanted }
  sums.sum_of_some(experts, it => it, item.experts, expert => Int(is_among(present, expert)))
}

spec fn portion(item: Item, present: BitSet) -> Int {
  claim result >= 0 and result * sharer_count(item, present) <= item.minutes * parts_per_minute

  sharers = sharer_count(item, present)
  if sharers == 0 { 0 } else { item.minutes * parts_per_minute / sharers }
}

spec fn share_of(item: Item, present: BitSet, expert: Int) -> Int {
  claim result >= 0

  if is_among(present, expert) and item.needs(expert) { portion(item, present) } else { 0 }
}

spec fn own_time(item: Item, present: BitSet) -> Int {
  sharers = sharer_count(item, present)
  if sharers == 0 { 0 } else { item.minutes * parts_per_minute * (sharers + 1) / 2 }
}

spec fn total_share(left: [Leg], present: BitSet, expert: Int) -> Int {
  claim result >= 0
  claim result == 0 or (is_among(present, expert) and course.is_needed(expert, left))

  left.sum(leg => share_of(leg.item, present, expert))
}

spec fn have_joined(problem: Problem, present: BitSet, left: [Leg]) -> Bool {
  every expert in 0..problem.expert_count {
    if present.has(expert) { course.has_joined(problem, expert, left) }
  }
}

proof fn rise_is_paid_for(item: Item, present: BitSet, idle: Int) {
  require idle >= 0

  spec sharers = sharer_count(item, present)
  claim portion(item, present) * sharers * (sharers + 1 + 2 * idle)
    <= 2 * (own_time(item, present) + parts_per_minute * idle * item.minutes)
}

proof fn bounds_the_legs(problem: Problem, present: BitSet, now: Int, left: [Leg]) {
  require course.can_follow(problem, now, left), have_joined(problem, present, left)

  spec experts = range_list(0, problem.expert_count)
  claim twice_stays(experts, expert => total_share(left, present, expert))
    <= 2 * left.sum(leg => own_time(leg.item, present))
      + 2 * parts_per_minute * course.waiting_to_come(problem, now, left)

  decreases left.size

  if left.size > 0 {
    item = left[0].item
    later = left[1..]
    prove have_joined(problem, present, later)
    bounds_the_legs(problem, present, left[0].end(), later)
    stays_rise_slowly(
      experts,
      expert => total_share(later, present, expert),
      expert => total_share(left, present, expert),
      expert => is_among(present, expert) and item.needs(expert),
      expert => course.is_present(problem, expert, later) and not item.needs(expert),
      portion(item, present),
    )
    counts_sharers(problem, left[0].at, present)
    rise_is_paid_for(item, present, course.idle_count(problem, item, later))
    prove course.next_waiting(problem, now, left)
      >= course.idle_count(problem, item, later) * item.minutes
  } else {
    prove overlap(experts, expert => total_share(left, present, expert), 0) == 0
  }
}

// The code adds these up by position, where the lemmas above go by leg.

spec fn share_left(problem: Problem, held: BitSet, present: BitSet, at: Int, expert: Int) -> Int {
  claim result >= 0

  if 0 <= at < problem.items.size and not held.has(at) {
    share_of(problem.items[at], present, expert)
  } else {
    0
  }
}

spec fn own_time_left(problem: Problem, held: BitSet, present: BitSet, at: Int) -> Int {
  if 0 <= at < problem.items.size and not held.has(at) {
    own_time(problem.items[at], present)
  } else {
    0
  }
}

spec fn are_shares(
  shares: [Int],
  problem: Problem,
  held: BitSet,
  present: BitSet,
  done: Int,
) -> Bool {
  shares.size == problem.expert_count and every expert, share in shares {
    share >= 0
      and share == range_list(0, done).sum(at => share_left(problem, held, present, at, expert))
  }
}

proof fn sum_by_leg(problem: Problem, held: BitSet, rest: Course, weight: fn(Int) -> Int) {
  require problem.can_finish(held, rest.now, rest.left)
  require every at in 0..problem.items.size {
    if held.has(at) { weight(at) == 0 }
  }

  claim range_list(0, problem.items.size).sum(weight) == rest.left.sum(leg => weight(leg.at))

  all = range_list(0, problem.items.size)
  positions = rest.left.map(leg => leg.at)
  prove every at in positions { all[at] == at }
  sums.sum_of_some(all, at => at, positions, weight)
  prove every at in all { positions.has(at) == course.is_left(at, rest.left) }
}

proof fn bounds_the_rest(
  problem: Problem,
  held: BitSet,
  present: BitSet,
  rest: Course,
  shares: [Int],
) {
  require problem.can_finish(held, rest.now, rest.left), have_joined(problem, present, rest.left)
  require are_shares(shares, problem, held, present, problem.items.size)
  claim twice_stays(shares, it => it)
    <= 2 * range_list(0, problem.items.size).sum(at => own_time_left(problem, held, present, at))
      + 2 * parts_per_minute * course.waiting_to_come(problem, rest.now, rest.left)

  left = rest.left
  prove every leg in left { course.is_left(leg.at, left) and not held.has(leg.at) }
  prove every expert in 0..shares.size { shares[expert] == total_share(left, present, expert) } by {
    sum_by_leg(problem, held, rest, at => share_left(problem, held, present, at, expert))
  }

  sum_by_leg(problem, held, rest, at => own_time_left(problem, held, present, at))
  prove left.sum(leg => own_time_left(problem, held, present, leg.at))
    == left.sum(leg => own_time(leg.item, present))
  only_shares_count(
    range_list(0, problem.expert_count),
    expert => total_share(left, present, expert),
    shares,
  )
  bounds_the_legs(problem, present, rest.now, left)
}
