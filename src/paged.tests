test "every item is found at its index, however the last page is filled" {
  size = each(0, 1, page_size - 1, page_size, page_size + 1, 3 * page_size)
  numbers = Paged(List.filled_by(size, index => 7 * index))
  expect numbers.size() == size
  for index in 0..size { expect numbers.at(index) == 7 * index }
}
