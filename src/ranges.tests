fn overlap_in(pairs: [(u64, u64)]) -> (Int, Int)? {
  found = try first_overlap(pairs.map(((offset, size)) => Range { offset, size }))
  (found.earlier, found.later)
}

test "ranges that touch, or are empty, don't overlap" {
  expect overlap_in([]) is none
  expect overlap_in([(20, 5), (10, 10), (25, 1)]) is none
  expect overlap_in([(10, 10), (15, 0), (15, 0), (10, 0)]) is none
}

test "the first overlap goes by the list's order, and not the file's" {
  expect overlap_in([(10, 5), (10, 5)]) == (0, 1)
  expect overlap_in([(50, 10), (0, 10), (59, 1), (9, 1)]) == (0, 2)
  expect overlap_in([(10, 1), (20, 1), (0, 100)]) == (0, 2)
}

test "a range doesn't wrap around" {
  last = u64.max_value()
  expect overlap_in([(last, last), (0, 10)]) is none
  expect overlap_in([(last, last), (1, last)]) == (0, 1)
}
