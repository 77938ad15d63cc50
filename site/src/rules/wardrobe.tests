import ./samples { built_up_to }

test "following the booklet uses every part and every screw" {
  wardrobe = built_up_to(:knobs)
  expect wardrobe.next_part() is none
  expect (wardrobe.screws_in_use(), wardrobe.in_dish) == (43, 0)
}

test "a side can't be fitted before the base" {
  var wardrobe = Wardrobe()
  expect not wardrobe.fit(:left_side, :as_printed, :you)
}

test "a part goes on reversed only if it has a wrong way round" {
  for part in Part.all {
    way: Way = if part is :rail | :left_door | :right_door | :knobs {
      :as_printed
    } else {
      :reversed
    }

    expect built_up_to(part, reversed: part).fitting(part) == Fitting { part, way, by: :you }
  }
}

test "no screw spills from an empty dish" {
  var wardrobe = built_up_to(:knobs)
  wardrobe.spill_screw()
  expect (wardrobe.in_dish, wardrobe.under_sofa) == (0, 0)
}

test "the shelf comes out after the rail and the back, but the top and the drawer can stay" {
  var wardrobe = built_up_to(:rail)
  expect wardrobe.holding_in(:shelf) == [:rail, :back]
  expect not wardrobe.take_off(:shelf)
  expect wardrobe.take_off(:rail) and not wardrobe.take_off(:shelf)
  expect wardrobe.take_off(:back) and wardrobe.take_off(:shelf)
  expect wardrobe.has(:top) and wardrobe.has(:drawer)
  expect wardrobe.next_part() == :shelf
}

test "the rail comes out only once both doors are off" {
  var wardrobe = built_up_to(:right_door)
  expect wardrobe.holding_in(:rail) == [:right_door, :left_door]
  expect wardrobe.take_off(:left_door) and not wardrobe.take_off(:rail)
  expect wardrobe.take_off(:right_door) and wardrobe.take_off(:rail)
}

test "whatever holds a part in comes off in the order that's listed" (part: Part) {
  var wardrobe = built_up_to(:knobs)
  for outer in wardrobe.holding_in(part) { expect wardrobe.take_off(outer) }
  expect wardrobe.take_off(part)
}

test "a reversed base goes unnoticed until the back" {
  var wardrobe = built_up_to(:top, reversed: :base)
  expect wardrobe.obstacle(:back) == :base
  expect not wardrobe.fit(:back, :as_printed, :you)
}

test "taping a mistake pockets two screws, until the part comes off" {
  var wardrobe = built_up_to(:drawer, reversed: :shelf)
  expect wardrobe.tape(:shelf, :partner) and not wardrobe.tape(:shelf, :you)
  expect (wardrobe.in_pocket(:you), wardrobe.in_pocket(:partner)) == (0, 2)
  expect (wardrobe.screws_in_use(), wardrobe.in_dish) == (28, 13)
  expect wardrobe.obstacle(:rail) is none

  expect wardrobe.take_off(:back) and wardrobe.take_off(:shelf)
  expect (wardrobe.in_pocket(:partner), wardrobe.in_dish) == (0, 23)
}

test "a screw under the sofa is missed at the last step" {
  var wardrobe = built_up_to(:right_door)
  wardrobe.spill_screw()
  expect not wardrobe.fit(:knobs, :as_printed, :you)
  wardrobe.recover_screws()
  expect wardrobe.fit(:knobs, :as_printed, :you)
}
