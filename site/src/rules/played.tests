import ./generators { generated_turns, picked_move, played_from }
import ./mood { Quarrel }
import ./script { BookletNumber }

test "any evening opens as it was played, with its check or without" (
  quarrel: Quarrel,
  booklet: BookletNumber,
  picks: List<u8>,
) {
  played = played_from(quarrel, booklet, generated_turns(booklet, quarrel.mood, picks, picked_move))
  expect read_played(played.text()) == played
  expect read_played(played.script.text()) == played
}

test "a text that's cut short, or has any one letter changed, is refused" {
  text = "b5c1db95-dishwasher-2-kaswAaaraEIgQUajaY"
  expect read_played(text) is not none
  for at in 0..text.size {
    expect read_played(text[..at]) is none
    for other in ["a", "g", "i", "1", "3", "-"] {
      changed = "{text[..at]}{other}{text[at + 1..]}"
      expect changed == text or read_played(changed) is none
    }
  }
}

// If one of these fails, and no rule of its evening has changed, people's saves and links are being
// refused for nothing.
test "the checks are what they always have been" {
  for text in [
    "fad86dc0-dishwasher-1-gi", "b5c1db95-dishwasher-2-kaswAaaraEIgQUajaY",
    "b781f54a-christmas-1-kasxaaaacaCEaMaaGaay", "51e792c8-dishwasher-1-gloawaEni",
  ] {
    expect read_played(text)?.text() == text
  }
}

// The check is made from names in the code. With those above, these evenings have every kind of
// move, reply, outcome and feeling that comes up in play.
test "no name that goes into a check has changed" {
  for text in [
    "77d42297-moving-1038-lggcoaaahnrhaxbjaaazIKIaQae2Kaaa",
    "ae8692c4-dishwasher-2365-kggabdaahrahavaxaDzFa5Ma6UaeHvS",
    "c71bb49a-dishwasher-1420-abgcgobsahanhnqxaznFaMaUeaafaaaa",
    "f2539440-dishwasher-2464-gglcoppopgoboaagswahheaaanBhhhahha",
    "213a82ad-christmas-200-ggloatbhrnhvxAbBaaEzJ5MaUaYeL",
    "082ea4e3-dishwasher-1159-gglaathuxBaaaarhanaAvEIMOMaaa",
    "3cf25445-christmas-74-gaghpppshxBBcBBbaearzBaaywyaEaaMf",
    "66f14b10-moving-75-ggkashrxanzCahBBBEaaM5OMaaaaaQ",
    "7383ca98-dishwasher-274-glgathvnabhAaAFzIMaUSHaUUa2UUUU",
  ] {
    expect read_played(text)?.text() == text
  }
}

test "an evening from before secrets is refused if they now find its tape" {
  expect read_played("abd4afc8-dishwasher-1-gaapawahrai") is none
  expect read_played("dishwasher-1-gaapawahrai") is not none
}
