import ./generators { generated_turns, picked_move }
import ./mood { Quarrel }
import ./samples {
  after, back_onward, booklet_with, evening_of, fit, play_all, take_off, tape, up_to_top,
}

test "two people who read it right and take turns finish at a quarter past ten" {
  evening = after(booklet_with(), up_to_top() + back_onward())
  expect evening.is_over() and evening.minute == 135
  expect evening.wardrobe.screws_in_use() == 43
  expect evening.situation.mood == Mood { warmth: 6, pride: 3 }
  expect not evening.allows(:hold)
}

test "their misreading surfaces at the top, and owning it undoes the shelf as well" {
  var evening = after(booklet_with(misread: [:left_side]), up_to_top())
  expect evening.frames.last()?.outcome == :snagged(:top, :you)
  expect evening.blame(:left_side) == :themselves(1)
  expect evening.partners_intent() == :look_away
  expect not evening.allows(fit(:top)) and not evening.allows(take_off(:left_side))

  play_all(edit evening, [:hold, :hold])
  expect evening.situation.mood == Mood { warmth: 7, pride: 5 }
  expect evening.partners_intent() == :own_up
  play_all(edit evening, [:hold, :hold, :hold])
  expect Part.all.filter(part => evening.wardrobe.has(part)) == [:base, :right_side]
  expect not evening.allows(fit(:left_side, :reversed))
}

test "a drawer that you fit the wrong way round stays so, and stops the knobs" {
  moves = up_to_top() + [:hold, fit(:drawer, :reversed)] + back_onward()[2..]
  evening = after(booklet_with(), moves)
  expect evening.frames[6].outcome == :fitted(:drawer, :reversed, :you)
  expect evening.wardrobe.fitting(:drawer)?.way == :reversed
  expect evening.frames.last()?.outcome == :snagged(:knobs, :you)
}

test "left alone with their mistake, they pocket two screws" {
  evening = after(booklet_with(misread: [:left_side]), up_to_top() + [:make_tea])
  expect evening.wardrobe.in_pocket(:partner) == 2
  expect evening.situation.snag is none and evening.allows(fit(:top))
}

test "pocketed screws go to the dish even while their keeper is out" {
  // They've taped the left side and the shelf, and walked out.
  var evening = evening_of("christmas-1-kasxaaaacaCEaMaaGaa")
  in_dish = copy evening.wardrobe.in_dish
  expect not evening.is_partner_here() and evening.wardrobe.in_pocket(:partner) == 4

  // Of the shelf's four screws, one rolls away.
  play_all(edit evening, [take_off(:shelf)])
  expect (evening.wardrobe.in_pocket(:partner), evening.wardrobe.in_dish) == (2, in_dish + 3)
}

test "if they give way to your pointing and it's wrong, they blame you" {
  moves: List<Move> = [fit(:base), :point(:reversed), :hold, fit(:right_side), :hold, fit(:top)]
  evening = after(booklet_with(), moves, mood: Mood { warmth: 6, pride: 2 })
  expect evening.blame(:left_side) == :you(2)
  expect evening.frames.last()?.feelings.map(felt => felt.feeling) == [:let_down]
}

test "they don't count as following you on a part that you never pointed at" {
  moves = [fit(:base), :point(:reversed), :hold, fit(:right_side), :hold]
  var evening = after(booklet_with(misread: [:top]), moves, mood: Mood { warmth: 6, pride: 2 })
  play_all(edit evening, [:hold, :hold, :work(:tape(:left_side)), :hold])
  expect evening.frames.last()?.outcome == :fitted(:top, :reversed, :partner)
  expect evening.blame(:top) == :themselves(8)
}

test "if you point again and they give way again, they go back to their own reading" {
  moves: List<Move> = [fit(:base), :point(:reversed), :point(:as_printed), :hold]
  taken_back = after(booklet_with(), moves, mood: Mood { warmth: 8, pride: 2 })
  expect taken_back.wardrobe.fitting(:left_side)?.way == :as_printed
  expect taken_back.blame(:left_side) == :themselves(3)
}

test "a misreading that you talk them out of, and then back into, is their own" {
  moves: List<Move> = [fit(:base), :point(:as_printed), :point(:reversed), :hold]
  evening = after(booklet_with(misread: [:left_side]), moves, mood: Mood { warmth: 8, pride: 2 })
  expect evening.frames[1..3].all(frame => frame.theirs == :give_way)
  expect evening.wardrobe.fitting(:left_side)?.way == :reversed
  expect evening.blame(:left_side) == :themselves(3)
}

// They give way once, and that leaves them too proud to do it again.
fn misled_and_then(moves: [Move]) -> Evening {
  var evening =
    after(booklet_with(), [fit(:base), :point(:reversed)], mood: Mood { warmth: 6, pride: 5 })
  play_all(edit evening, moves)
  evening
}

test "if they refuse to let you take your pointing back, the mistake is their own" {
  evening = misled_and_then([:point(:as_printed), :hold])
  expect evening.frames[2].theirs == :refuse
  expect evening.wardrobe.fitting(:left_side)?.way == :reversed
  expect evening.blame(:left_side) == :themselves(3)
}

test "if they won't let go when you try to fit it the other way, the mistake is their own" {
  evening = misled_and_then([fit(:left_side), :hold])
  expect evening.frames[2].outcome == :tug_of_war
  expect evening.wardrobe.fitting(:left_side)?.way == :reversed
  expect evening.blame(:left_side) == :themselves(3)
}

test "if you take your pointing back and then repeat it, the mistake is yours again" {
  evening = misled_and_then([:point(:as_printed), :point(:reversed), :hold])
  expect evening.frames[3].theirs == :nod
  expect evening.blame(:left_side) == :you(4)
}

test "they take the blame for a shelf that you turned round during their phone call" {
  var evening = after(booklet_with(phone_rings_at: :back), up_to_top())
  expect evening.partners_intent() == :away(:phone)
  play_all(edit evening, [take_off(:shelf), fit(:shelf, :reversed), :hold, fit(:drawer), :hold])
  expect evening.situation.snag?.culprit == :shelf
  expect evening.wardrobe.fitting(:shelf)?.by == :you
  expect evening.blame(:shelf) == :themselves(3)
}

test "they blame the booklet for a drawer that you fitted during their phone call" {
  moves = up_to_top() + [:hold, fit(:drawer, :reversed), fit(:rail), :hold, fit(:right_door), :hold]
  evening = after(booklet_with(phone_rings_at: :drawer), moves)
  expect evening.situation.snag?.culprit == :drawer
  expect evening.wardrobe.fitting(:drawer)?.by == :you
  expect evening.blame(:drawer) == :booklet
  expect evening.frames.last()?.feelings.map(felt => felt.feeling) == [:common_enemy]
  expect evening.partners_intent() == :work(:take_off(:drawer))
}

test "a snag that comes and goes while they're out costs nothing, and one that stays is noticed" {
  moves = [fit(:base, :reversed)] + up_to_top()[1..] + [fit(:back)]
  hidden = after(booklet_with(phone_rings_at: :back), moves + [:work(:tape(:base))])
  expect hidden.is_partner_here() and hidden.situation.mood.warmth == 5
  found = after(booklet_with(phone_rings_at: :back), moves + [:hold])
  expect found.is_partner_here() and found.situation.mood.warmth == 3
}

// They misread the drawer, and so did you. The knobs snag on it while they're making tea.
fn snagged_unseen_and_then(moves: [Move]) -> Evening {
  up_to_knobs = up_to_top() + [:hold, fit(:drawer, :reversed), :hold, fit(:left_door), :hold]
  var evening = after(booklet_with(misread: [:drawer]), up_to_knobs)
  play_all(edit evening, [:make_tea, :offer_mug, fit(:knobs)])
  play_all(edit evening, moves)
  evening
}

test "they learn nothing from a snag that's gone before they're back" {
  evening = snagged_unseen_and_then([take_off(:drawer), :hold])
  expect evening.partners_intent() == :work(:fit(:drawer, :reversed))
  expect evening.allows(:point(:as_printed))
}

test "they learn how a part goes from a snag that they come back to" {
  evening = snagged_unseen_and_then([:hold, :own_up, take_off(:drawer), :hold])
  expect evening.partners_intent() == :work(:fit(:drawer, :as_printed))
  expect not evening.allows(fit(:drawer, :reversed))
}

// They've misread the shelf, and are on the phone with the back next.
fn on_the_phone() -> Evening {
  after(booklet_with(misread: [:shelf], phone_rings_at: :back), up_to_top())
}

test "a wrong part that's taped on suspicion doesn't snag, and a right one is left alone" {
  var evening = on_the_phone()
  before = copy evening.wardrobe
  play_all(edit evening, [tape(:top)])
  expect evening.frames.last()?.outcome == :found_fine(:top, :you)
  expect evening.wardrobe == before and evening.minute == 70

  play_all(edit evening, [tape(:shelf)])
  expect evening.wardrobe.in_pocket(:you) == 2 and evening.minute == 75
  play_all(edit evening, [fit(:back), :hold, fit(:rail)])
  expect evening.wardrobe.has(:rail)
}

test "the suspects are the untaped parts with two ways round, while they're out and nothing snags" {
  var evening = on_the_phone()
  expect evening.suspects() == [:base, :left_side, :right_side, :shelf, :top]
  play_all(edit evening, [tape(:shelf)])
  expect evening.suspects() == [:base, :left_side, :right_side, :top]
  play_all(edit evening, [:hold])
  expect evening.suspects() == [] and not evening.allows(tape(:top))

  with_rail = after(booklet_with(phone_rings_at: :left_door), up_to_top() + back_onward()[..3])
  expect with_rail.wardrobe.has(:rail) and with_rail.suspects() == Part.all[..7]

  snagged = snagged_unseen_and_then([])
  expect Part.all.filter(part => snagged.allows(tape(part))) == [:drawer]
}

test "a torn page is mended by asking, once they're warm enough" {
  var evening = after(booklet_with(torn: [:right_side]), [fit(:base), :hold, :ask_for_page])
  expect evening.is_torn(:right_side)
  play_all(edit evening, [:make_tea, :ask_for_page])
  expect not evening.is_torn(:right_side)
}

test "only the first two cups help, and each can be returned once" {
  var evening = after(booklet_with(), [:make_tea, :make_tea, :make_tea])
  expect evening.situation.mood == Mood { warmth: 7, pride: 5 }
  evening = after(booklet_with(), [:make_tea, :offer_mug, :hold, :hold])
  expect evening.situation.mood.warmth == 7 and not evening.allows(:offer_mug)
}

test "they walk out when the last of their warmth goes, and nothing heavy moves without them" {
  mood = Mood { warmth: 1, pride: 8 }
  var evening = after(booklet_with(), [fit(:base), :hold, :hold, fit(:right_side)], mood: mood)
  play_all(edit evening, List.filled(3, Move.point(:reversed)))
  expect evening.partners_intent() == :away(:air)
  expect evening.play(take_off(:left_side)) and evening.wardrobe.has(:left_side)
}

test "an accusation sends them out for two turns, which don't use up their patience" {
  var evening = after(booklet_with(), [fit(:base, :reversed)] + up_to_top()[1..] + [:hold, :accuse])
  expect evening.situation.mood == Mood { warmth: 1, pride: 6 }
  play_all(edit evening, [:hold, :hold])
  expect evening.frames[6..].map(frame => frame.theirs) == [:leave(:air), :away(:air), :away(:air)]
  expect evening.situation.mood == Mood { warmth: 2, pride: 5 }
  expect evening.partners_intent() == :glare
}

test "the ticket stub is found once, and only if they're there to see it" {
  lose_and_find: List<Move> = [fit(:left_side), :work(:search)]
  evening = after(booklet_with(), [fit(:base)] + lose_and_find + lose_and_find)
  expect evening.frames.map(frame => frame.feelings.any(felt => felt.feeling == :keepsake))
    == [false, false, true, false, false]

  alone =
    after(booklet_with(phone_rings_at: :back), up_to_top() + [take_off(:shelf), :work(:search)])
  expect alone.frames.last()?.outcome == :found_screws(1, :you)
  expect alone.frames.last()?.feelings == []
}

test "while they wait for you to own up, they won't help you take the top off" {
  var evening = after(booklet_with(), [fit(:base, :reversed)] + up_to_top()[1..] + [:hold])
  expect evening.partners_intent() == :glare
  play_all(edit evening, [take_off(:top)])
  expect evening.frames.last()?.theirs == :glare
  expect evening.frames.last()?.outcome == :too_heavy(:top, :you)
}

test "the evening ends at midnight, or when you go to bed" {
  expect not after(booklet_with(), List.filled(15, Move.make_tea)).is_over()
  expect after(booklet_with(), List.filled(16, Move.make_tea)).is_over()
  expect after(booklet_with(), [:go_to_bed]).is_over()
}

test "a move that's begun before midnight is completed" {
  dawdling = List.filled(22, Move.point(:as_printed))
  evening = after(booklet_with(), dawdling + up_to_top() + back_onward())
  expect evening.minute == 245 and evening.wardrobe.has(:knobs)
}

test "whatever is played, the loose screws are just those that the missing parts need" (
  seed: Int,
  quarrel: Quarrel,
  picks: [u8; 48],
) {
  turns = generated_turns(seed, quarrel.mood, picks, picked_move)
  for turn in turns {
    wardrobe = turn.after.wardrobe
    needed = Part.all.sum(part => if wardrobe.has(part) { 0 } else { part.screws })
    expect wardrobe.in_dish + wardrobe.under_sofa == needed
  }

  expect turns.last()?.after.is_over() == true
}
