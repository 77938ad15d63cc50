// Saves and links are replayed by these numbers, so a change to one can make them unplayable.

test "each quarrel starts colder and prouder than the last" {
  expect Quarrel.all.map(it => (Int(it.mood.warmth), Int(it.mood.pride)))
    == [(4, 6), (3, 7), (1, 8)]
}

// The change in warmth, and the change in pride.
table effect(feeling: Feeling) -> (Int, Int) {
  :apologized_to or :unburdened                  => (2, -2)
  :first_tea                                     => (2, -1)
  :given_room or :cooled_off                     => (1, -1)
  :supported or :waited_for or :second_tea       => (1, 0)
  :returned_tea or :keepsake or :common_enemy    => (1, 0)
  :face_saved                                    => (1, 1)
  :let_off                                       => (1, 2)
  :trusted or :humbled                           => (0, -1)
  :embarrassed                                   => (0, 2)
  :stonewalled or :work_wasted                   => (-1, 0)
  :pushed_aside or :corrected or :second_guessed => (-1, 1)
  :ashamed or :left_to_it                        => (-1, 1)
  :cornered                                      => (-2, -1)
  :let_down or :brushed_off                      => (-2, 0)
  :accused                                       => (-2, 1)
  :deceived                                      => (-3, 1)
  :shielded                                      => (2, -1)
  :left_out                                      => (-1, 0)
  :confided_in                                   => (-1, -2)
  :shown_up                                      => (-1, 1)
  :let_in                                        => (1, 0)
}

test "each feeling moves the meters by its own amounts" {
  for feeling in Feeling.all {
    var mood = Mood { warmth: 5, pride: 5 }
    mood.feel(feeling)
    expect (mood.warmth - 5, mood.pride - 5) == effect(feeling)
  }
}

test "the meters stop at 0 and at 10" {
  var high = Mood { warmth: 9, pride: 1 }, low = Mood { warmth: 1, pride: 10 }
  high.feel(:apologized_to)
  low.feel(:accused)
  expect (high, low) == (Mood { warmth: 10, pride: 0 }, Mood { warmth: 0, pride: 10 })
}
