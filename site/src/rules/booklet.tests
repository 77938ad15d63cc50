test "every booklet has two torn pages and at least two misreadings" (seed: Int) {
  booklet = print_booklet(seed)
  expect booklet.pages.count(page => page.is_torn) == 2
  expect booklet.pages.count(page => page.partners_reading == :reversed) >= 2
  expect booklet == print_booklet(seed)
}

test "the first page is whole, and a part with one way round is never misread" (seed: Int) {
  booklet = print_booklet(seed)
  expect not booklet.page(:base).is_torn
  for part in Part.all {
    if not part.is_reversible() { expect booklet.page(part) == Page {} }
  }
}

test "the right answer isn't always the same letter" {
  times_a =
    List.filled_by(100, seed => print_booklet(seed)).count(it => it.page(:shelf).printed == :a)
  expect 30 < times_a < 70
}
