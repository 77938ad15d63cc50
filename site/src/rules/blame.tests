import ./moves { Reply }
import ./teamwork { Outcome }
import ./wardrobe { Wardrobe }

fn turn(theirs: Reply, outcome: Outcome) -> Frame {
  Frame { yours: :hold, theirs, outcome, wardrobe: Wardrobe() }
}

fn you_fit(theirs: Reply) -> Frame { turn(theirs, :fitted(:shelf, :reversed, :you)) }

fn they_fit() -> Frame {
  turn(:work(:fit(:shelf, :as_printed)), :fitted(:shelf, :as_printed, :partner))
}

test "they blame whoever they saw fit the part, and nobody for another part" {
  expect blame_for(:shelf, [turn(:watch, :nothing), you_fit(:hold)]) == :you(1)
  expect blame_for(:shelf, [they_fit(), turn(:watch, :nothing)]) == :themselves(0)
  expect blame_for(:back, [you_fit(:hold)]) == :booklet
  expect blame_for(:shelf, []) == :booklet
}

test "they blame you for a part that they fitted the way you pointed" {
  followed = turn(:follow(:shelf, :reversed), :fitted(:shelf, :reversed, :partner))
  expect blame_for(:shelf, [followed]) == :you(0)
}

test "they blame the booklet for a part that went on while they were out" {
  expect blame_for(:shelf, [you_fit(:away(:phone))]) == :booklet
}

test "they blame themselves for a part of theirs that you turned round while they were out" {
  frames = [they_fit(), turn(:away(:tea), :took_off(:shelf, :you)), you_fit(:away(:tea))]
  expect blame_for(:shelf, frames) == :themselves(0)
}

test "they forget their own fitting once they've seen the part come off" {
  frames = [they_fit(), turn(:watch, :took_off(:shelf, :you)), you_fit(:away(:air))]
  expect blame_for(:shelf, frames) == :booklet
}
