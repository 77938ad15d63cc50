// Evenings for the tests that are played at random, and the players who choose their moves.
import random
import ./booklet { Booklet, print_booklet }
import ./evening { Evening }
import ./mood { Mood, Quarrel }
import ./moves { Frame, Move }
import ./played { Played }
import ./script { BookletNumber, Script, every_move }

// One of the moves that are allowed, other than going to bed. Two picks in three get on with the
// wardrobe, so that generated evenings reach the later steps.
pub fn picked_move(evening: Evening, pick: u8) -> Move {
  moves = every_move.filter(move => move != :go_to_bed and evening.allows(move))
  progress = moves.filter(move => move is :hold | :work(:fit(_, _)))
  choices = if pick % 3 == 0 { moves } else { progress }
  choices[Int(pick) / 3 % choices.size]
}

// A player who likes to send your partner out and to tape things, so that most evenings have a
// secret.
pub fn furtive_move(evening: Evening, pick: u8) -> Move {
  wanted = every_move.filter(
    move => evening.allows(move) and match move {
      :work(:tape(part)) => not evening.is_partner_here() and evening.wardrobe.is_misfitted(part)
      :accuse => true
      :offer_mug => evening.wardrobe.has(:right_side)
      :make_tea => evening.cups_you_made() < 2
      else => false
    }
  )

  if pick >= 96 and not wanted.is_empty() { return wanted[Int(pick) % wanted.size] }
  picked_move(evening, pick)
}

// One turn, with the evening as it stood on either side of it.
pub data PlayedTurn { before: Evening, frame: Frame, after: Evening }

// Plays until the evening is over, or `choose` has no move.
pub fn play_turns(booklet: Booklet, mood: Mood, choose: fn(Evening) -> Move?) -> List<PlayedTurn> {
  var evening = Evening(booklet, mood), turns = List<PlayedTurn>()
  while not evening.is_over() and choose(evening) is some(move) {
    before = copy evening
    expect evening.play(move)
    frame = evening.frames.last() else panic("a turn was played")
    turns.push(PlayedTurn { before, frame, after: evening })
  }

  turns
}

// The turns that a test's generated inputs make. `player` turns each pick into a move.
pub fn generated_turns(
  seed: Int,
  mood: Mood,
  picks: [u8],
  player: fn(Evening, u8) -> Move,
) -> List<PlayedTurn> {
  play_turns(print_booklet(seed), mood, now => player(now, try picks.get(now.frames.size)))
}

pub fn turns_of(script: Script) -> List<PlayedTurn> {
  booklet = print_booklet(script.booklet)
  play_turns(booklet, script.quarrel.mood, now => script.moves.get(now.frames.size))
}

pub fn played_from(quarrel: Quarrel, booklet: BookletNumber, turns: [PlayedTurn]) -> Played {
  moves = turns.map(turn => turn.frame.yours)
  Played.of(Script { quarrel, booklet, moves }) else panic("every move was allowed")
}

// Whole evenings in which your partner is often out. They're the same on every run.
pub fn random_evenings(count: Int) -> List<Played> {
  var rng = random.new(1)
  List.filled_by(count, at => {
    (quarrel, booklet) = (Quarrel.all[at % 3], at + 1)
    turns =
      play_turns(print_booklet(booklet), quarrel.mood, now => furtive_move(now, u8(rng.below(256))))
    played_from(quarrel, booklet, turns)
  })
}

// A point in an evening at which there's a move to choose, and the script that leads up to it.
pub data Position { script: Script, evening: Evening }

pub fn random_positions(evenings: Int) -> List<Position> {
  random_evenings(evenings).flat_map(played => turns_of(played.script).map(turn => Position {
    script: Script { ..played.script, moves: turn.before.frames.map(frame => frame.yours) },
    evening: turn.before,
  }))
}

// Keeps each item that has a feature which no earlier one had.
pub fn first_with_each<T: Copy, Feature: Copy + Key>(
  items: [T],
  features: fn(T) -> List<Feature>,
) -> List<T> {
  var seen = Set<Feature>(), kept = List<T>()
  for item in items {
    known = copy seen.size
    for feature in features(item) { seen.add(feature) }
    if seen.size > known { kept.push(item) }
  }

  kept
}
