import ./rules/endings { first_words }

test "each ending says what became of the wardrobe and of the couple" {
  expect Ending.all.map(ending => "{ending.title}: {summary(ending)}") == [
    "FÖRLÅT: A straight wardrobe, and two people who have made up.",
    "HYFSAT: A straight wardrobe, and two people who are getting there.",
    "KORREKT: A straight wardrobe, and two people who are still at war.",
    "VÅRT: A crooked wardrobe, and two people who have made up.",
    "LAGOM: A crooked wardrobe, and two people who are getting there.",
    "SNETT: A crooked wardrobe, and two people who are still at war.",
    "IMORGON: An unfinished wardrobe, and two people who have made up.",
    "NÄSTAN: An unfinished wardrobe, and two people who are getting there.",
    "VED: An unfinished wardrobe, and two people who are still at war.",
  ]
  expect short_summary(:askew) == "It's crooked, and you are still at war."
  expect Set.of(Ending.all.map(ending => "{first_words(ending)}")).size == 9
}

test "the account says who was blamed, and who owned it" {
  yours = Mistake { made_at: 5, part: :shelf, by: :you, fate: :in_the_way }
  expect mistake_story(Mistake { ..yours, blame: :themselves(3), owner: :partner })
    == "You fitted the shelf the wrong way round. Robin thought it was their own doing, and owned up. It's still in the way."
  expect mistake_story(Mistake { ..yours, blame: :you(5), fate: :taped(:partner) })
    == "You fitted the shelf the wrong way round. Robin blamed you, and nobody owned it. Robin taped it."
  expect mistake_story(Mistake { ..yours, fate: :undiscovered })
    == "You fitted the shelf the wrong way round. Robin never found out. It's still waiting."
}

test "the account of a secret says how it came out, and keeps what was said at its snag" {
  taped = Mistake { made_at: 5, part: :shelf, by: :you, fate: :taped(:you) }
  made = "You fitted the shelf the wrong way round."
  expect mistake_story(Mistake { ..taped, secret: :shown(8, :booklet) })
    == "{made} You taped it in secret. Robin was shown the tape in picture 9, and blamed the booklet."
  expect mistake_story(Mistake { ..taped, secret: :found(8, :themselves(3)), fate: :taken_off })
    == "{made} You taped it in secret. Robin found the tape in picture 9, and blamed themselves. It came off again."
  expect mistake_story(Mistake { ..taped, secret: :never_seen, blame: :you(5), fate: :taken_off })
    == "{made} Robin blamed you, and nobody owned it. You taped it in secret. Robin never saw the tape. It came off again."
}
