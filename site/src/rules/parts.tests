// Saves and links are replayed by these tables, so a change to any cell can make them unplayable.

test "the booklet's order, and the screws for each part" {
  expect Part.all.map(part => "{part.step()} {part.label}: {part.screws}") == [
    "1 base: 4", "2 left side: 4", "3 right side: 4", "4 shelf: 4", "5 top: 4", "6 back: 6",
    "7 drawer: 4", "8 rail: 2", "9 left door: 4", "10 right door: 4", "11 knobs: 3",
  ]
}

test lines_up_with {
  :base       => none
  :left_side  => none
  :right_side => none
  :shelf      => none
  :top        => :left_side
  :back       => :base
  :drawer     => :right_side
  :rail       => :shelf
  :left_door  => :top
  :right_door => :back
  :knobs      => :drawer
}
