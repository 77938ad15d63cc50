// The evening that's being played.
import ./rules/booklet { print_booklet }
import ./rules/evening { Evening }
import ./rules/mood { Quarrel }
import ./rules/moves { Move }

const acting_time = 1.6s

pub var evening = Evening(print_booklet(1), Quarrel.dishwasher.mood)

// Whether the stage is still acting out the last turn. The next move needn't wait for it.
pub live is_acting = act_out.running

pub fn play(move: Move) {
  if @evening.play(move) { act_out() }
}

pub fn start_over() {
  @evening = Evening(print_booklet(1), Quarrel.dishwasher.mood)
}

action act_out() {
  restart if running

  await sleep(acting_time)
}
