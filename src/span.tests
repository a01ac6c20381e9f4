fn span(start: Second, end: Second) -> Span { Span { start, end } }

test "gaps are found among unsorted, nested and touching spans" {
  covered = [span(8, 9), span(2, 5), span(3, 4), span(5, 6), span(20, 30), span(-5, 1)]
  expect span(0, 10).without(covered) == [span(1, 2), span(6, 8), span(9, 10)]
  expect span(0, 10).without([]) == [span(0, 10)]
  expect span(0, 10).without([span(0, 10)]).is_empty()
}

test "points that repeat, or lie on or past an edge, make no empty pieces" {
  expect span(0, 10).cut_at([7, 0, 3, 3, 10, 12, -1]) == [span(0, 3), span(3, 7), span(7, 10)]
}
