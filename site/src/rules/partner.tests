import ./samples { about_to_fit, frozen, proud, snagged, soft }

test "they fit their own reading on their turn, and hold on yours" {
  expect intent(about_to_fit(:top, proud)) == :work(:fit(:top, :reversed))
  expect intent(Outlook { mood: proud, next: :top }) == :hold
}

test "when they're cold they help with nothing, but still fit a light part alone" {
  expect reply(Outlook { mood: frozen, next: :top }, :work(:fit(:top, :as_printed))) == :fold_arms
  expect intent(about_to_fit(:top, frozen)) == :fold_arms
  expect intent(about_to_fit(:shelf, frozen)) == :work(:fit(:shelf, :reversed))
}

test "they take a correction only when warmth is above pride" {
  expect reply(about_to_fit(:top, proud), :point(:as_printed)) == :refuse
  expect reply(about_to_fit(:top, soft), :point(:as_printed)) == :give_way
  expect reply(about_to_fit(:top, proud), :point(:reversed)) == :nod
}

test "if you push in, pride won't let go of a heavy part and won't help with a light one" {
  top = Move.work(:fit(:top, :as_printed))
  expect reply(about_to_fit(:top, proud), top) == :work(:fit(:top, :reversed))
  expect reply(about_to_fit(:top, soft), top) == :hold
  expect reply(about_to_fit(:shelf, proud), :work(:fit(:shelf, :as_printed))) == :fold_arms
}

test "pride won't help you undo their work, but will help you undo your own" {
  outlook = Outlook { mood: proud, next: :shelf, own_work: [:left_side] }
  expect reply(outlook, :work(:take_off(:left_side))) == :fold_arms
  expect reply(outlook, :work(:take_off(:right_side))) == :hold
}

test "they wait for you to own a mistake, and then lose patience" {
  expect intent(snagged(:you(0), soft, turns_waited: 1)) == :glare
  expect intent(snagged(:you(0), soft, turns_waited: 2)) == :work(:tape(:shelf))
  expect intent(snagged(:you(0), soft, is_owned: true)) == :work(:take_off(:back))
  expect intent(snagged(:booklet, proud)) == :work(:take_off(:back))
}

test "they own their mistake if they can bear to, and otherwise hide it once you've left" {
  expect reply(snagged(:themselves(0), soft), :hold) == :own_up
  expect reply(snagged(:themselves(0), proud), :hold) == :look_away
  expect reply(snagged(:themselves(0), proud), :make_tea) == :work(:tape(:shelf))
}

test "an accusation gets an admission or a slammed door" {
  expect reply(snagged(:themselves(0), proud), :accuse) == :own_up
  expect reply(snagged(:themselves(0), frozen), :accuse) == :leave(:air)
  expect reply(snagged(:you(0), soft), :accuse) == :leave(:air)
}

test "they share their half of a page, or make tea, only when they're warm enough" {
  expect reply(about_to_fit(:top, proud), :ask_for_page) == :refuse
  expect reply(about_to_fit(:top, soft), :ask_for_page) == :share_page
  expect reply(about_to_fit(:top, frozen), :offer_mug) == :refuse
  expect reply(about_to_fit(:top, proud), :offer_mug) == :leave(:tea)
}

test "they make tea from 4 warmth, and can be cornered while pride leads by less than 3" {
  expect reply(about_to_fit(:top, Mood { warmth: 3, pride: 5 }), :offer_mug) == :refuse
  expect reply(about_to_fit(:top, Mood { warmth: 4, pride: 5 }), :offer_mug) == :leave(:tea)
  expect reply(snagged(:themselves(0), Mood { warmth: 3, pride: 5 }), :accuse) == :own_up
  expect reply(snagged(:themselves(0), Mood { warmth: 3, pride: 6 }), :accuse) == :leave(:air)
}

test "if you own up just as they were going to, they still do" {
  expect reply(snagged(:themselves(0), soft), :own_up) == :own_up
  expect reply(snagged(:themselves(0), proud), :own_up) == :nod
}

test "when they're cold they don't help with a repair, even one that's been owned" {
  owned = snagged(:you(0), frozen, is_owned: true)
  expect reply(owned, :work(:take_off(:back))) == :fold_arms
  heavy = SnagOutlook {
    culprit: :top,
    first_off: :top,
    blame: :booklet,
    is_owned: false,
    turns_waited: 0,
  }

  expect intent(Outlook { ..owned, snag: heavy }) == :fold_arms
}
