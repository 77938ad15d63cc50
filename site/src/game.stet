// The evening that's being played.
import ./rules/booklet { print_booklet }
import ./rules/evening { Evening }
import ./rules/mood { Quarrel }
import ./rules/moves { Move }

pub var evening = Evening(print_booklet(1), Quarrel.dishwasher.mood)

pub fn play(move: Move) { _ = @evening.play(move) }
