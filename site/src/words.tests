import ./rules/generators { generated_turns, picked_move }
import ./rules/holding { turns_held }
import ./rules/samples { after, booklet_with, evening_of, fit, take_off, tape, up_to_top }

fn captions(booklet: Booklet, moves: [Move]) -> List<Text> {
  after(booklet, moves).frames.map(frame => caption(frame, booklet))
}

test "captions say who did what, and name a way round only by its letter" {
  expect captions(booklet_with(misread: [:left_side]), up_to_top() + [:make_tea]) == [
    "You fit the base, way A. Robin holds it steady.",
    "You hold it steady. Robin fits the left side, way B.",
    "You fit the right side, way A. Robin holds it steady.",
    "You hold it steady. Robin fits the shelf, way A.",
    "The top won't go on: the left side is the wrong way round.",
    "You go and make tea. Robin tapes up the left side, and two screws go into a pocket.",
  ]
}

test "captions explain the turns in which nothing gets built" {
  moves: List<Move> = [fit(:base), fit(:left_side), :point(:reversed), :make_tea, :work(:search)]
  expect captions(booklet_with(), moves)[1..] == [
    "You both pull, and neither lets go. The dish of screws goes over.",
    "You point at the diagram, way B. Robin's head shakes, very slightly.",
    "You go and make tea. Robin can't lift the left side alone.",
    "You find 1 screw under the sofa.",
  ]
}

test "the caption says when a part that you were going to tape was fine" {
  expect captions(booklet_with(phone_rings_at: :back), up_to_top() + [tape(:top)]).last()
    == "You check the top, and it was fine. Robin isn't there to see."
}

test "the forecast and the caption name every secret that a job gives away" {
  booklet = booklet_with(misread: [:shelf], phone_rings_at: :back)
  moves = up_to_top()[..4] + [fit(:top, :reversed), tape(:top), tape(:shelf)]
  expect foretold(booklet, moves)
    == (
      "Robin is about to fit the back, way A. That would give away the tape on the shelf and the top.",
      "You hold it steady. Robin fits the back, way A. Robin finds the tape on the shelf and the top.",
    )
}

test "the warning is the same if a hidden mistake will stop the job" {
  booklet = booklet_with(misread: [:shelf], phone_rings_at: :back)
  for way in Way.all {
    expect forecast(after(booklet, [fit(:base, way)] + up_to_top()[1..] + [tape(:shelf), :hold]))
      == "Robin is about to fit the back, way A. That would give away the tape on the shelf."
  }
}

test "the caption for a run names the parts and the secrets in the order that they came" {
  expect held_caption(turns_held(evening_of("dishwasher-1-lpoaaaxaaafaaaxaznEJf")))
    == "You hold it steady. Robin takes off the back, the top, the shelf and the right side. Robin finds the tape on the shelf and the base."
}

test "a run that stops after one turn has that turn's usual caption" {
  for script in ["dishwasher-1-clcpjpaataxayjaaBvDafa", "dishwasher-1-alataBafaqoaBvDayf"] {
    evening = evening_of(script)
    turns = turns_held(evening)
    expect [held_caption(turns)] == turns.map(turn => caption(turn, evening.booklet))
  }
}

test "the forecast counts down a phone call" {
  booklet = booklet_with(phone_rings_at: :back)
  expect forecast(after(booklet, up_to_top()))
    == "Robin is on the phone, and won't see your next 2 moves."
  expect forecast(after(booklet, up_to_top() + [take_off(:shelf)]))
    == "Robin is on the phone, and won't see your next move."
}

// The forecast after these moves, and then the caption if you wait or hold it steady.
fn foretold(booklet: Booklet, moves: [Move], warmth: Int = 4, pride: Int = 6) -> (Text, Text) {
  var evening = after(booklet, moves, mood: Mood { warmth, pride })
  shown = forecast(evening)
  expect evening.play(:hold)
  (shown, caption(evening.frames.last() else panic("a turn was played"), booklet))
}

test "each forecast about the next part comes true" {
  booklet = booklet_with(misread: [:left_side])
  expect foretold(booklet, [])
    == (
      "Robin is ready to hold it for you.",
      "You wait. So does Robin, and then picks up the Allen key.",
    )
  expect foretold(booklet, [], warmth: 1)
    == ("Robin is too cold to help.", "You wait. Robin's arms stay folded.")
  expect foretold(booklet, [fit(:base)])
    == (
      "Robin is about to fit the left side, way B.",
      "You hold it steady. Robin fits the left side, way B.",
    )
  expect foretold(booklet, [fit(:base), :point(:as_printed)], pride: 0)
    == (
      "Robin is about to fit the left side, way A, as you pointed.",
      "You hold it steady. Robin fits the left side, way A. That's the way you pointed.",
    )
}

test "each forecast about a mistake comes true" {
  theirs = booklet_with(misread: [:left_side])
  expect foretold(theirs, up_to_top())
    == (
      "Robin is too proud to own up, and wishes you'd leave the room.",
      "You wait. Robin studies the ceiling.",
    )
  expect foretold(theirs, up_to_top(), pride: 0)
    == ("Robin is ready to own up, if you wait.", "You wait. Robin's hand goes up.")

  yours = [fit(:base, :reversed)] + up_to_top()[1..] + [:hold]
  expect foretold(booklet_with(), yours)
    == ("Robin is waiting for you to own up.", "You wait. Robin is looking at you.")
  expect foretold(booklet_with(), yours + [:own_up])
    == ("Robin is about to take off the top.", "You hold it steady. Robin takes off the top.")
  expect foretold(booklet_with(), yours + [:hold, :hold])
    == (
      "Robin is about to give up and tape the base.",
      "You hold it steady. Robin tapes up the base, and two screws go into a pocket.",
    )
}

test "the blame for a part that Robin fitted your way says so, and names the picture" {
  evening = after(booklet_with(), [fit(:base), :point(:reversed), :hold], mood: Mood {
    warmth: 6,
    pride: 2,
  })

  expect blame_words(evening.blame(:left_side), evening.frames)
    == "Robin blames you, having fitted it your way in picture 3."
}

test "every turn of any evening has a caption, and a hint that's true" (
  seed: Int,
  mood: Mood,
  picks: [u8; 40],
) {
  for turn in generated_turns(seed, mood, picks, picked_move) {
    was_unwilling = mood_words(turn.before.situation.mood).ends_with("won't help.")
    words = caption(turn.frame, turn.after.booklet)
    expect words.ends_with(".")
    expect not (was_unwilling and words.contains("Robin holds"))
    if words.contains("A screw rolls away") {
      expect turn.after.wardrobe.under_sofa == turn.before.wardrobe.under_sofa + 1
    }
  }
}

// How far a line such as "warmth +2, pride −1: …" says that this meter moved.
fn amount_in(line: Str, meter: Str) -> Int {
  (changes, _) = line.cut(':')
  for change in changes.split_text(", ") {
    amount = change.strip_prefix("{meter} ") else continue
    return amount.replace("−", "-").to_int() else panic("a change is a number")
  }

  0
}

test "someone who follows the lines one by one keeps up with both meters" (
  seed: Int,
  mood: Mood,
  picks: [u8; 48],
) {
  var warmth: Int = mood.warmth, pride: Int = mood.pride
  for turn in generated_turns(seed, mood, picks, picked_move) {
    for line in turn.frame.feelings.map(felt => feeling_words(felt)) {
      (warmer, prouder) = (amount_in(line, "warmth"), amount_in(line, "pride"))
      expect line.starts_with("no change: ") == (warmer == 0 and prouder == 0)
      expect line.contains("warmth ") == (warmer != 0) and line.contains("pride ") == (prouder != 0)
      warmth += warmer
      pride += prouder
      expect 0 <= warmth <= 10 and 0 <= pride <= 10
    }

    expect warmth == turn.after.situation.mood.warmth and pride == turn.after.situation.mood.pride
  }
}
