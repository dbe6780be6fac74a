// Lemmas which show that a quick way to pick out items gives what a plain `filter` would.

pub proof fn keeps_range<T: Exact>(items: [T], first: Int, end: Int, keep: fn(T) -> Bool) {
  require 0 <= first <= end <= items.size
  require every at in 0..items.size { keep(items[at]) == (first <= at < end) }
  claim identical(items.filter(keep), items[first..end])

  // Nothing passes before the range, everything does in it, and nothing does after it.
  filter_none(items[..first], keep)
  filter_all(items[first..end], keep)
  filter_none(items[end..], keep)
}

pub spec fn are_picked<T: Exact>(picked: [T], items: [T], picks: [Int]) -> Bool {
  picked.size == picks.size and every at in 0..picks.size {
    0 <= picks[at] < items.size and identical(picked[at], items[picks[at]])
  }
}

// `picks` has the index of each item that passes, once and in order.
pub proof fn keeps_picks<T: Exact>(items: [T], picks: [Int], keep: fn(T) -> Bool) {
  require picks.strictly_sorted((one, other) => one < other)
  require every at in picks { 0 <= at < items.size and keep(items[at]) }
  require every at in 0..items.size { picks.has(at) or not keep(items[at]) }
  claim are_picked(items.filter(keep), items, picks)

  last = items.last() else return
  rest = items[..items.size - 1]
  if keep(last) {
    keeps_picks(rest, picks[..picks.size - 1], keep)
  } else {
    keeps_picks(rest, picks, keep)
  }
}
