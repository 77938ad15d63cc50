import ../offers { gestures }
import ../rules/booklet { print_booklet }
import ../rules/generators { generated_turns, picked_move }
import ../rules/mood { Mood, Quarrel }
import ../words { caption }

test "if you wait, the manual draws Robin doing what the bubble showed" (
  seed: Int,
  quarrel: Quarrel,
  picks: [u8; 40],
) {
  for turn in generated_turns(seed, quarrel.mood, picks, picked_move) {
    (frame, booklet) = (turn.frame, turn.after.booklet)
    if frame.yours != :hold { continue }

    // At a snag they're drawn puzzled instead. On finding a secret, or coming back to a new snag,
    // they're drawn startled.
    is_back_to_news = not frame.partner_saw() and frame.noticed is not none
    if is_back_to_news or not frame.exposed.is_empty() {
      expect tableau_of(frame, booklet).partner.pose == :startled
    } else if frame.outcome is not :snagged(_, _) {
      expect tableau_of(frame, booklet).partner == tableau_now(turn.before).partner
    }
  }
}

test "someone who refuses is drawn apart from the wardrobe, and someone who's out is drawn out" {
  booklet = print_booklet(1)
  for refusal in [Reply.fold_arms, :glare, :look_away, :refuse] {
    expect for_reply(refusal, booklet).spot == :apart
  }

  for errand in Errand.all {
    expect for_reply(:away(errand), booklet).spot == :out_of_room
  }

  expect for_reply(:hold, booklet).pose == :holding
}

test "the picture, the caption and the button agree about whether you wait or hold it steady" (
  seed: Int,
  mood: Mood,
  picks: [u8; 48],
) {
  var waits = List<Actor>(), others = List<Actor>()
  for turn in generated_turns(seed, mood, picks, picked_move) {
    (frame, evening) = (turn.frame, turn.after)
    button = gestures(turn.before).first_where(it => it.offer.plan == :once(frame.yours))
    (words, tableau) = (caption(frame, evening.booklet), tableau_of(frame, evening.booklet))
    if frame.yours == :hold and button is some(pressed) {
      expect words.starts_with("You {pressed.offer.label.lower_ascii()}.")
      expect tableau.you.thought == :sign(pressed.sign)
      expect (tableau.you.spot == :at_wardrobe) == words.starts_with("You hold it steady.")
    }

    if words.starts_with("You wait.") {
      expect tableau_now(evening).you == tableau.you
      waits.push(tableau.you)
    } else {
      others.extend([tableau.you, tableau_now(evening).you])
    }

    others.push(tableau.partner)
  }

  // Nothing else that either of you does has the pose or the sign of waiting.
  for you in waits {
    expect others.all(other => other.pose != you.pose and other.thought != you.thought)
  }
}
