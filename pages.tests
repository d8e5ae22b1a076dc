fn padded(size: Int, page_size: PageSize) -> List<u8> {
  var bytes = List.filled(size, u8(7))
  expect pad(edit bytes, page_size) == bytes.size - size
  bytes
}

test "padding fills the last page, and no more" {
  expect padded(1, 4) == [7, 255, 255, 255]
  expect padded(4, 4) == [7, 7, 7, 7]
  expect padded(4, 3) == [7, 7, 7, 7, 255, 255]
  expect padded(2, 1) == [7, 7]
}

test "a byte that spills into a new page costs the whole page" {
  paging = Paging { page_size: 16, plain_size: 30 }
  expect [0, 2, 3, 16, 18, 19].map(added => paging.budget_for(added)) == [0, 2, 16, 16, 18, 32]
  expect [0, 2, 15, 16, 31, 32].map(budget => paging.room(budget)) == [0, 2, 2, 16, 18, 32]
}

test "a budget allows just the shortcuts that it covers both before and after padding" {
  (page_size, plain_size) = (each(1, 2, 5), each(1..=6))
  paging = Paging { page_size, plain_size }
  for added in 0..16 {
    growth = padded(plain_size + added, page_size).size - padded(plain_size, page_size).size
    for budget in 0..16 {
      is_covered = added <= budget and growth <= budget
      expect (added <= paging.room(budget)) == is_covered
      expect (paging.budget_for(added) <= budget) == is_covered
    }
  }
}

test "the largest budget doesn't overflow" {
  paging = Paging { page_size: each(1, 264, largest_page_size), plain_size: each(1, 264) }
  expect paging.room(Int.max_value()) > Int.max_value() - paging.page_size
}
