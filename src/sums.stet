// Lemmas about sums, for the proofs about the search.

// Adding up over some of a list's keys is the same as skipping the others.
pub proof fn sum_of_some<T: Exact>(
  xs: [T],
  key: fn(T) -> Int,
  keys: [Int],
  weight: fn(Int) -> Int,
) {
  require xs.all_distinct(key), keys.all_distinct(it => it)
  require every wanted in keys {
    any x in xs { key(x) == wanted }
  }

  claim keys.sum(weight) == xs.sum(x => if keys.has(key(x)) { weight(key(x)) } else { 0 })
  decreases keys.size

  if keys.size > 0 {
    others = keys[1..]
    sum_of_some(xs, key, others, weight)
    if xs.find_where(x => key(x) == keys[0]) is some(at) {
      sum_differs_at(
        xs,
        at,
        x => if keys.has(key(x)) { weight(key(x)) } else { 0 },
        x => if others.has(key(x)) { weight(key(x)) } else { 0 },
      )
    }
  }
}

// If some terms rise by one amount and some by another, the sum rises by each that many times.
pub proof fn sum_of_two_rises(
  xs: [Int],
  before: fn(Int) -> Int,
  after: fn(Int) -> Int,
  has_first: fn(Int) -> Bool,
  first: Int,
  has_second: fn(Int) -> Bool,
  second: Int,
) {
  require every x in xs {
    after(x)
      == before(x)
        + (if has_first(x) { first } else { 0 })
        + (if has_second(x) { second } else { 0 })
  }

  claim xs.sum(after)
    == xs.sum(before) + xs.count(has_first) * first + xs.count(has_second) * second
}

// The same, for terms that rise by no more than that.
pub proof fn sum_rises_at_most(
  xs: [Int],
  before: fn(Int) -> Int,
  after: fn(Int) -> Int,
  has_first: fn(Int) -> Bool,
  first: Int,
  has_second: fn(Int) -> Bool,
  second: Int,
) {
  require every x in xs {
    after(x)
      <= before(x)
        + (if has_first(x) { first } else { 0 })
        + (if has_second(x) { second } else { 0 })
  }

  claim xs.sum(after)
    <= xs.sum(before) + xs.count(has_first) * first + xs.count(has_second) * second
}
