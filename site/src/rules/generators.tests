// Evenings for the tests that are played at random, and the players who choose their moves.
import random
import ./booklet { print_booklet }
import ./evening { Evening }
import ./mood { Quarrel }
import ./moves { Move }
import ./played { Played }
import ./script { Script, every_move }

// One of the moves that are allowed, other than going to bed. Two picks in three get on with the
// wardrobe, so that generated evenings reach the later steps.
pub fn picked_move(evening: Evening, pick: u8) -> Move {
  moves = every_move.filter(move => move != :go_to_bed and evening.allows(move))
  progress = moves.filter(move => move is :hold | :work(:fit(_, _)))
  choices = if pick % 3 == 0 { moves } else { progress }
  choices[Int(pick) / 3 % choices.size]
}

// A player who likes to send your partner out and to tape things, so that most evenings have a
// secret.
pub fn furtive_move(evening: Evening, pick: u8) -> Move {
  wanted = every_move.filter(
    move => evening.allows(move) and match move {
      :work(:work_around(part)) =>
        not evening.is_partner_here() and evening.wardrobe.is_misfitted(part)
      :accuse => true
      :offer_mug => evening.wardrobe.has(:right_side)
      :make_tea => evening.cups_you_made() < 2
      else => false
    }
  )

  if pick >= 96 and not wanted.is_empty() { return wanted[Int(pick) % wanted.size] }
  picked_move(evening, pick)
}

// Whole evenings of random moves, in which Robin is often out. They're the same on every run.
pub fn drawn_evenings(count: Int) -> List<Played> {
  var rng = random.new(1)
  List.filled_by(count, at => {
    var script = Script { quarrel: Quarrel.all[at % 3], booklet: at + 1 }
    var evening = Evening(print_booklet(script.booklet), script.quarrel.mood)
    while not evening.is_over() {
      move = furtive_move(evening, u8(rng.below(256)))
      expect evening.play(move)
      script.moves.push(move)
    }

    Played.of(script) else panic("every move was allowed")
  })
}
