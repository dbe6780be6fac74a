// A long list that never changes. It's kept in pages, because the store needs small rows, and its
// pages and their list are shared, because a query makes a copy for each chromosome.

const page_size = 1_024

pub type Paged<T: Copy + Owned> { pages: Frozen<List<Frozen<List<T>>>> }
  claim are_filled(@pages.value)

// Every page but the last is full, and none is empty.
spec fn are_filled<T: Copy + Owned>(pages: [Frozen<List<T>>]) -> Bool {
  (every at in 0..pages.size - 1 { pages[at].value.size == page_size })
    and (pages.size == 0 or 1 <= pages[pages.size - 1].value.size <= page_size)
}

spec fn joined<T: Copy + Owned>(pages: [Frozen<List<T>>]) -> [T] {
  pages.flat_map(page => page.value)
}

// The list that the pages make up. The claims below say that each method acts as it would on this.
pub spec fn Paged.items(self) -> [T] { joined(@pages.value) }

pub fn Paged.new<T: Copy + Owned>(items: [T]) -> Paged<T> {
  claim identical(result.items(), items)

  pages = items.chunks(page_size).map(page => Frozen.of(copy page))
  proof flat_map_same(pages, page => page.value, items.chunks(page_size).remaining(), part => part)
  from_pages(pages)
}

pub fn from_pages<T: Copy + Owned>(take pages: List<Frozen<List<T>>>) -> Paged<T> {
  require every at in 0..pages.size - 1 { pages[at].value.size == page_size }
  require pages.size == 0 or 1 <= pages[pages.size - 1].value.size <= page_size
  claim identical(result.items(), joined(old pages))

  Paged { pages: Frozen.of(pages) }
}

pub fn Paged.to_pages(self) -> List<Frozen<List<T>>> {
  claim identical(joined(result), @items())

  @pages.value
}

pub fn Paged.size(self) -> Int {
  claim result == @items().size

  proof layout(@pages.value)
  last = @pages.value.last() else return 0
  (@pages.value.size - 1) * page_size + last.value.size
}

pub fn Paged.at(self, index: Int) -> read T {
  claim 0 <= index < @items().size and identical(result, @items()[index])

  proof layout(@pages.value)
  @pages.value[index / page_size].value[index % page_size]
}

// The items for which `is_before` is true have to come first. Returns how many there are.
pub fn Paged.partition_point(self, is_before: fn(T) -> Bool) -> Int {
  claim 0 <= result <= @items().size
  claim result == 0 or is_before(@items()[result - 1])
  claim result == @items().size or not is_before(@items()[result])

  proof layout(@pages.value)
  whole_pages = @pages.value.partition_point(page => is_before(page.value[page.value.size - 1]))
  page = @pages.value.get(whole_pages) else return @size()
  whole_pages * page_size + page.value.partition_point(item => is_before(item))
}

pub fn Paged.map_range<T, U: Owned>(self, first: Int, end: Int, f: fn(T) -> U) -> List<U> {
  require 0 <= first <= end <= @size()
  claim identical(result, @items()[first..end].map(f))

  List.filled_by(end - first, offset => f(@at(first + offset)))
}

// Says where each item is.
proof fn layout<T: Copy + Owned>(pages: [Frozen<List<T>>]) {
  require are_filled(pages)
  claim if pages.last() is some(last) {
    joined(pages).size == (pages.size - 1) * page_size + last.value.size
  }

  claim every index in 0..joined(pages).size {
    identical(joined(pages)[index], pages[index / page_size].value[index % page_size])
  }

  if pages.size > 0 { layout(pages[..pages.size - 1]) }
}
