// A lemma that the proofs about the search share.

// Adding up over some of a list's keys is the same as skipping the others.
pub proof fn sum_of_some<T: Exact>(
  xs: [T],
  key: fn(T) -> Int,
  keys: [Int],
  weight: fn(Int) -> Int,
) {
  require xs.all_distinct(key), keys.all_distinct(it => it)
  require every wanted in keys {
    any x in xs { key(x) == wanted }
  }

  claim keys.sum(weight) == xs.sum(x => if keys.has(key(x)) { weight(key(x)) } else { 0 })
  decreases keys.size

  if keys.size > 0 {
    others = keys[1..]
    sum_of_some(xs, key, others, weight)
    if xs.find_where(x => key(x) == keys[0]) is some(at) {
      sum_differs_at(
        xs,
        at,
        x => if keys.has(key(x)) { weight(key(x)) } else { 0 },
        x => if others.has(key(x)) { weight(key(x)) } else { 0 },
      )
    }
  }
}
