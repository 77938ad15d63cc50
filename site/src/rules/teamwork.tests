import ./samples { built_up_to }

const fit_left_side = Effort.work(:fit(:left_side, :as_printed))

test "a side goes on when one fits it and the other helps, whoever is which" {
  var first = built_up_to(:base), second = built_up_to(:base)
  expect carry_out(edit first, fit_left_side, :help) == :fitted(:left_side, :as_printed, :you)
  expect carry_out(edit second, :help, fit_left_side) == :fitted(:left_side, :as_printed, :partner)
}

test "a side stays on the floor if one person tries alone, both hold it or both grab it" {
  var wardrobe = built_up_to(:base)
  expect carry_out(edit wardrobe, fit_left_side, :idle) == :too_heavy(:left_side, :you)
  expect carry_out(edit wardrobe, :idle, fit_left_side) == :too_heavy(:left_side, :partner)
  expect carry_out(edit wardrobe, :help, :help) == :nothing
  expect carry_out(edit wardrobe, fit_left_side, fit_left_side) == :tug_of_war
  expect not wardrobe.has(:left_side)
  expect wardrobe.under_sofa == 1
}

test "taking a light part off alone loses a screw, and help saves it" {
  var alone = built_up_to(:shelf), helped = built_up_to(:shelf)
  expect carry_out(edit alone, :work(:take_off(:shelf)), :idle) == :took_off(:shelf, :you)
  expect carry_out(edit helped, :work(:take_off(:shelf)), :help) == :took_off(:shelf, :you)
  expect (alone.under_sofa, helped.under_sofa) == (1, 0)
  expect carry_out(edit alone, :idle, :work(:search)) == :found_screws(1, :partner)
  expect alone == helped
}

test "a part snags on an earlier mistake, and goes on once that's taped" {
  var wardrobe = built_up_to(:top, reversed: :base)
  fit_back = Effort.work(:fit(:back, :as_printed))
  expect carry_out(edit wardrobe, fit_back, :idle) == :snagged(:back, :you)
  expect carry_out(edit wardrobe, :idle, :work(:tape(:base))) == :taped(:base, :partner)
  expect carry_out(edit wardrobe, fit_back, :idle) == :fitted(:back, :as_printed, :you)
}
