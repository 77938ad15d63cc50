import ./evening { Evening }
import ./mood { Mood }
import ./moves { Move }
import ./samples { after, back_onward, booklet_with, fit, play_all, take_off, tape, up_to_top }

fn last_felt(evening: Evening) -> List<Feeling> {
  evening.frames.last()?.feelings.map(felt => felt.feeling) else []
}

// They misread the shelf, and you taped it during the phone call. It's their turn to fit the back.
fn with_their_shelf_taped(moves: [Move]) -> Evening {
  booklet = booklet_with(misread: [:shelf], phone_rings_at: :back)
  after(booklet, up_to_top() + [tape(:shelf), :hold] + moves)
}

test "they find a secret by fitting a part onto it, and only once" {
  var evening = with_their_shelf_taped([])
  expect evening.situation.secrets == [:shelf] and evening.is_in_doubt(:shelf)
  play_all(edit evening, [:hold])
  expect last_felt(evening) == [:trusted, :shielded]
  expect evening.situation.secrets == [] and not evening.is_in_doubt(:shelf)
  expect evening.wardrobe.in_pocket(:you) == 2

  play_all(edit evening, [fit(:drawer), :hold])
  expect evening.wardrobe.fitting(:rail)?.by == :partner and last_felt(evening) == [:trusted]
}

test "they find it while you're making tea, too" {
  expect last_felt(with_their_shelf_taped([:make_tea])) == [:first_tea, :shielded]
}

test "a try that fails finds nothing" {
  moves = [fit(:base, :reversed)] + up_to_top()[1..] + [tape(:shelf), :hold, :hold]
  evening = after(booklet_with(misread: [:shelf], phone_rings_at: :back), moves)
  expect evening.frames.last()?.outcome == :snagged(:back, :partner)
  expect evening.situation.secrets == [:shelf] and last_felt(evening) == [:let_down]
}

test "they find a secret by taking off a part that's on it" {
  // You fit the back the wrong way round while they're out, and the right door snags on it.
  booklet = booklet_with(misread: [:shelf], phone_rings_at: :back)
  moves = up_to_top() + [tape(:shelf), fit(:back, :reversed), :hold, fit(:rail), :hold]
  var evening = after(booklet, moves + [fit(:right_door), :hold])
  expect evening.frames.last()?.outcome == :took_off(:left_door, :partner)
  expect evening.situation.secrets == [:shelf]
  play_all(edit evening, [:hold])
  expect evening.frames.last()?.outcome == :took_off(:back, :partner)
  expect last_felt(evening) == [:shielded]
}

test "two secrets that are found together are felt in the booklet's order" {
  booklet = booklet_with(misread: [:shelf], phone_rings_at: :back)
  moves = up_to_top()[..4] + [fit(:top, :reversed), tape(:top), tape(:shelf), :hold]
  expect last_felt(after(booklet, moves)) == [:trusted, :shielded, :deceived]
}

// They've seen your base stop the back, and have walked out over an accusation.
fn walked_out_on_a_snag(moves: [Move], mood: Mood = Mood { warmth: 9, pride: 6 }) -> Evening {
  snagged = [fit(:base, :reversed)] + up_to_top()[1..] + [:hold, :accuse]
  after(booklet_with(), snagged + moves, mood: mood)
}

test "tape on a snag that they've seen is found as they come back, whenever it went on" {
  expect last_felt(walked_out_on_a_snag([tape(:base)])) == []
  for moves in [[tape(:base), :hold], [:hold, tape(:base)], [tape(:base), :go_to_bed]] {
    expect last_felt(walked_out_on_a_snag(moves)) == [:cooled_off, :deceived]
  }
}

test "they walk straight out again if what they find leaves them with no warmth" {
  evening = walked_out_on_a_snag([tape(:base), :hold], mood: Mood { warmth: 4, pride: 6 })
  expect evening.situation.mood.warmth == 0 and evening.partners_intent() == :away(:air)
}

test "a secret that comes off just before they're back is gone, even if they saw its snag" {
  moves = up_to_top() + [:hold, fit(:drawer, :reversed)] + back_onward()[2..] + [:accuse]
  evening = after(booklet_with(), moves + [tape(:drawer), take_off(:drawer)])
  expect last_felt(evening) == [:cooled_off] and evening.situation.secrets == []
}

test "their own tape is no secret, and nor is any that they watch you put on" {
  for move in [:make_tea, tape(:left_side)] {
    evening = after(booklet_with(misread: [:left_side]), up_to_top() + [move])
    expect evening.situation.snag is none and evening.situation.secrets == []
  }
}

test "being shown a secret takes 5 minutes, in which they do nothing else" {
  var evening = with_their_shelf_taped([])
  (wardrobe, minute) = (copy evening.wardrobe, copy evening.minute)
  play_all(edit evening, [:show(:shelf)])
  expect evening.frames.last()?.theirs == :watch and last_felt(evening) == [:shown_up]
  expect evening.wardrobe == wardrobe and evening.minute == minute + 5
  expect not evening.is_in_doubt(:shelf) and not evening.allows(:show(:shelf))
}

test "a secret can't be shown to an empty room" {
  expect not walked_out_on_a_snag([tape(:base)]).allows(:show(:base))
}

test "once they've been shown a part, they fit it the right way round" {
  evening = with_their_shelf_taped([:show(:shelf), take_off(:shelf)])
  expect evening.partners_intent() == :work(:fit(:shelf, :as_printed))
}
