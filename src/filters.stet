// Lemmas which show that a quick way to pick out items gives what a plain `filter` would.

pub proof fn keeps_range<T: Exact>(items: [T], first: Int, end: Int, keep: fn(T) -> Bool) {
  require 0 <= first <= end <= items.size
  require every at in 0..items.size { keep(items[at]) == (first <= at < end) }
  claim identical(items.filter(keep), items[first..end])

  prove identical(items, items[..first] + items[first..end] + items[end..])

  filter_none(items[..first], keep)
  filter_all(items[first..end], keep)
  filter_none(items[end..], keep)
}
