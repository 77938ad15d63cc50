import ./rules/booklet { booklet_with }
import ./rules/evening { after, fit, take_off, up_to_top }

fn controls(evening: Evening) -> List<(Text, Text, Move)> {
  commands(evening).map(command => ("{command.label}", "{command.keys}", command.id))
}

test "each key for the booklet makes the move that its label names" {
  var booklet = booklet_with(torn: [:right_side])
  booklet.pages[Int(Part.right_side)].printed = :b
  expect controls(after(booklet, [fit(:base), fit(:left_side), :hold, :make_tea])) == [
    ("Fit way A", "a", fit(:right_side, :reversed)),
    ("Fit way B", "b", fit(:right_side)),
    ("Point at A", "shift+a", :point(:reversed)),
    ("Point at B", "shift+b", :point(:as_printed)),
    ("Wait", "h", :hold),
    ("Make tea", "t", :make_tea),
    ("Point at the tear", "p", :ask_for_page),
    ("Hold out your mug", "m", :offer_mug),
    ("Look under the sofa", "s", :work(:search)),
  ]
}

test "each key for a mistake makes the move that its label names" {
  expect controls(after(booklet_with(misread: [:left_side]), up_to_top())) == [
    ("Wait", "h", :hold),
    ("Make tea", "t", :make_tea),
    ("Own up", "o", :own_up),
    ("Point at Robin", "p", :accuse),
    ("Take off the shelf", "u", take_off(:shelf)),
    ("Work around it", "w", :work(:work_around(:left_side))),
  ]
}
