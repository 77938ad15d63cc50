import ./rules/generators { furtive_move, generated_turns }
import ./rules/mood { Mood }
import ./rules/samples { after, booklet_with, fit, take_off, tape, up_to_top }
import ./rules/script { every_move }

fn controls(evening: Evening) -> List<(Text, Text, Move)> {
  commands(evening).map(command => match command.id {
    :once(move) => ("{command.label}", "{command.keys}", move)
    :keep_holding => panic("none of these evenings has a run to hold for")
  })
}

test "each key for the booklet makes the move that its label names" {
  var booklet = booklet_with(torn: [:right_side])
  booklet.pages[Int(Part.right_side)].printed = :b
  expect controls(after(booklet, [fit(:base), fit(:left_side), :hold, :make_tea])) == [
    ("Fit way A", "a", fit(:right_side, :reversed)),
    ("Fit way B", "b", fit(:right_side)),
    ("Point at A", "shift+a", :point(:reversed)),
    ("Point at B", "shift+b", :point(:as_printed)),
    ("Wait", "h", :hold),
    ("Make tea", "t", :make_tea),
    ("Point at the tear", "p", :ask_for_page),
    ("Hold out your mug", "m", :offer_mug),
    ("Look under the sofa", "s", :work(:search)),
  ]
}

test "each key for a mistake makes the move that its label names" {
  expect controls(after(booklet_with(misread: [:left_side]), up_to_top())) == [
    ("Wait", "h", :hold),
    ("Make tea", "t", :make_tea),
    ("Own up", "o", :own_up),
    ("Point at Robin", "p", :accuse),
    ("Take off the shelf", "u", take_off(:shelf)),
    ("Work around it", "w", :work(:tape(:left_side))),
  ]
}

test "each suspect is taped by the number of its step" {
  expect controls(after(booklet_with(phone_rings_at: :drawer), up_to_top() + [:hold]))[2..] == [
    ("Wait", "h", :hold),
    ("Tape the base", "1", tape(:base)),
    ("Tape the left side", "2", tape(:left_side)),
    ("Tape the right side", "3", tape(:right_side)),
    ("Tape the shelf", "4", tape(:shelf)),
    ("Tape the top", "5", tape(:top)),
    ("Tape the back", "6", tape(:back)),
  ]
}

test "each secret is shown by the number of its step, snag or no snag" {
  booklet = booklet_with(misread: [:shelf], phone_rings_at: :back)
  moves = [fit(:base, :reversed)] + up_to_top()[1..] + [tape(:shelf), :hold]
  for evening in [after(booklet, moves), after(booklet, moves + [:hold])] {
    expect controls(evening).last() == ("Show the taped shelf", "4", Move.show(:shelf))
  }
}

// Whether this takes off a part that isn't the next to come off for a snag.
fn is_only_in_the_list(move: Move, evening: Evening) -> Bool {
  move is :work(:take_off(part)) and evening.snag_outlook()?.first_off != part
}

test "every move has a key of its own, but for going to bed and taking off a part from the list" (
  seed: Int,
  mood: Mood,
  picks: [u8; 48],
) {
  for turn in generated_turns(seed, mood, picks, furtive_move) {
    (evening, all) = (turn.before, commands(turn.before))
    expect Set.of(all.map(command => "{command.keys}")).size == all.size
    for move in every_move {
      is_owed_a_key =
        evening.allows(move) and move != :go_to_bed and not is_only_in_the_list(move, evening)
      expect all.any(command => command.id == :once(move)) == is_owed_a_key
    }
  }
}
