// A long list that never changes. It's kept in pages, because the store needs small rows, and its
// pages and their list are shared, because a query makes a copy for each chromosome.

const page_size = 1_024

// Every page but the last is full.
pub type Paged<T: Copy + Owned> { pages: Frozen<List<Frozen<List<T>>>> }

pub fn Paged.new<T: Copy + Owned>(items: [T]) -> Paged<T> {
  from_pages(items.chunks(page_size).map(page => Frozen.of(copy page)))
}

pub fn from_pages<T: Copy + Owned>(take pages: List<Frozen<List<T>>>) -> Paged<T> {
  require every at in 0..pages.size - 1 { pages[at].value.size == page_size }

  Paged { pages: Frozen.of(pages) }
}

pub fn Paged.to_pages(self) -> List<Frozen<List<T>>> { @pages.value }

pub fn Paged.size(self) -> Int {
  last = @pages.value.last() else return 0
  (@pages.value.size - 1) * page_size + last.value.size
}

pub fn Paged.at(self, index: Int) -> read T {
  @pages.value[index / page_size].value[index % page_size]
}

// The items for which `is_before` is true have to come first. Returns how many there are.
pub fn Paged.partition_point(self, is_before: fn(T) -> Bool) -> Int {
  whole_pages = @pages.value.partition_point(page => is_before(page.value[page.value.size - 1]))
  page = @pages.value.get(whole_pages) else return @size()
  whole_pages * page_size + page.value.partition_point(item => is_before(item))
}

pub fn Paged.map_range<T, U: Owned>(self, first: Int, end: Int, f: fn(T) -> U) -> List<U> {
  List.filled_by(end - first, offset => f(@at(first + offset)))
}
