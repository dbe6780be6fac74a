// Lets other modules' tests aim at a page's edge.
pub const rows_per_page = page_size

test "every item is found at its index, however the last page is filled" {
  size = each(0, 1, page_size - 1, page_size, page_size + 1, 3 * page_size)
  numbers = Paged(List.filled_by(size, index => 7 * index))
  expect numbers.size() == size
  for index in 0..size { expect numbers.at(index) == 7 * index }
}

test "a partition point is found on either side of a page's edge" {
  size = each(0, page_size, 2 * page_size + 1)
  numbers = Paged(List.filled_by(size, index => index))
  for limit in 0..=size {
    expect numbers.partition_point(number => number < limit) == limit
  }
}
