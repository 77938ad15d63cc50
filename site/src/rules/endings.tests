import ./booklet { print_booklet }
import ./generators { play_turns }
import ./mood { Mood, Quarrel }
import ./moves { Move }
import ./samples {
  after, back_onward, booklet_with, evening_of, fit, one_for_each_ending, up_to_top,
}

// Each of these ways to spend an evening leaves the warmth two higher than it began.
fn ending_with(build: Build, warmth: Int) -> Ending {
  mood = Mood { warmth: warmth - 2, pride: 10 }
  ending_of(match build {
    :straight => after(booklet_with(), up_to_top() + back_onward(), mood: mood)
    :unfinished => after(booklet_with(), [:make_tea, :go_to_bed], mood: mood)
    :crooked => {
      rest: List<Move> = [:work(:tape(:left_side)), :hold, :hold, fit(:back), :hold]
      last: List<Move> = [fit(:rail), :hold, fit(:right_door), :hold]
      after(booklet_with(misread: [:left_side]), up_to_top() + rest + last, mood: Mood {
        ..mood,
        warmth: warmth - 4,
      })
    }
  })
}

test "the ending follows from the wardrobe and the warmth" {
  expect [4, 7, 8].map(warmth => ending_with(:straight, warmth)) == [:decent, :decent, :sorry]
  expect [7, 8].map(warmth => ending_with(:crooked, warmth)) == [:enough, :ours]
  expect [3, 4, 8].map(warmth => ending_with(:unfinished, warmth))
    == [:firewood, :almost, :tomorrow]
}

// Someone who makes tea early, reads every page right and takes turns. Being corrected costs
// warmth, so they only point out the mistakes that would be slow to undo.
fn thoughtful_move(evening: Evening) -> Move {
  next = evening.wardrobe.next_part() else panic("the evening isn't over")
  meant = evening.partners_intent()
  if evening.snag_outlook() is some(snag) {
    return if meant is :work(:tape(_)) and not snag.is_owned { :accuse } else { :hold }
  }

  if evening.cups_you_made() < 2 and evening.allows(:make_tea) { return :make_tea }
  if meant is :work(:fit(_, :reversed)) and next.is_heavy and evening.situation.mood.gives_way() {
    return :point(:as_printed)
  }

  if meant == :hold and evening.allows(fit(next)) { fit(next) } else { :hold }
}

test "thoughtful play can reach the best ending after any quarrel" (quarrel: Quarrel) {
  var endings = Set<Ending>()
  for seed in 0..12 {
    turns = play_turns(print_booklet(seed), quarrel.mood, now => thoughtful_move(now))
    endings.add(ending_of(turns.last()?.after else panic("a turn was played")))
  }

  expect endings.has(:sorry)
}

test "every ending in the range can be reached" {
  for i, text in one_for_each_ending {
    evening = evening_of(text)
    expect evening.is_over() and ending_of(evening) == Ending.all[i]
  }
}
