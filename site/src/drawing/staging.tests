import ../rules/booklet { print_booklet }
import ../rules/evening { picked_move }
import ../rules/mood { Quarrel }

test "if you wait, the manual draws Robin doing what the bubble showed" (
  seed: Int,
  quarrel: Quarrel,
  picks: [u8; 40],
) {
  var evening = Evening(print_booklet(seed), quarrel.mood)
  for pick in picks {
    if evening.is_over() { break }
    shown = tableau_now(evening).partner
    move = picked_move(evening, pick)
    expect evening.play(move)

    // At a snag they're drawn puzzled instead.
    frame = evening.frames.last() else panic("a turn was played")
    if move == :hold and frame.outcome is not :snagged(_, _) {
      expect tableau_of(frame, evening.booklet).partner == shown
    }
  }
}

test "someone who refuses is drawn apart from the wardrobe, and someone who's out is drawn out" {
  booklet = print_booklet(1)
  for refusal in [Reply.fold_arms, :glare, :look_away, :refuse] {
    expect for_reply(refusal, booklet).spot == :apart
  }

  for errand in Errand.all {
    expect for_reply(:away(errand), booklet).spot == :out_of_room
  }

  expect for_reply(:hold, booklet).pose == :holding
}
