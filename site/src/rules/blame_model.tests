// A slow model of blame, written from the rules in README.md. It keeps what your partner remembers
// as the evening goes by, where the game looks back through the record.
import random
import ./blame { Blame }
import ./evening { Evening }
import ./generators { furtive_move, generated_turns }
import ./mood { Mood }
import ./moves { Frame, Move }
import ./parts { Part }
import ./script { every_move }

type Model { memories: Map<Part, Blame> = Map(), turns_away: Int = 0 }

// Returns whether they came back in this turn, to find a part gone that they remembered going on.
fn Model.observe(edit self, at: Int, frame: Frame) -> Bool {
  if frame.theirs is :away(_) {
    @turns_away += 1
    remembered = copy @memories.size
    if @turns_away % 2 == 0 { @memories.retain((part, _) => frame.wardrobe.has(part)) }
    return @memories.size < remembered
  }

  if frame.outcome is :took_off(part, _) { _ = @memories.swap_remove(part) }
  if frame.outcome is :fitted(part, _, by) {
    is_yours = by == :you or frame.theirs is :follow(_, _)
    @memories[part] = if is_yours { :you(at) } else { :themselves(at) }
  }

  false
}

// A player who likes to take parts off while they're out.
fn meddling_move(evening: Evening, pick: u8) -> Move {
  wanted = every_move.filter(move => move is :work(:take_off(_)) and evening.allows(move))
  if evening.is_partner_here() or pick % 2 == 0 or wanted.is_empty() {
    return furtive_move(evening, pick)
  }

  wanted[Int(pick) / 2 % wanted.size]
}

// Plays an evening beside the model. For each time that they came back to a gap, this returns
// whether they then stayed in the room.
fn compare_with_model(seed: Int, mood: Mood, picks: [u8]) -> List<Bool> {
  var model = Model {}, stays = List<Bool>()
  for at, turn in generated_turns(seed, mood, picks, meddling_move) {
    if model.observe(at, turn.frame) { stays.push(turn.after.is_partner_here()) }
    for part in Part.all {
      expect turn.after.blame(part) == (model.memories.get(part) else :booklet)
    }
  }

  stays
}

test "blame agrees with the model in any evening" (seed: Int, mood: Mood, picks: [u8; 48]) {
  _ = compare_with_model(seed, mood, picks)
}

test "it agrees when they come back to a gap, whether they stay or leave again at once" {
  var rng = random.new(1), stays = List<Bool>()
  for seed in 0..400 {
    picks = List.filled_by(48, _ => u8(rng.below(256)))
    stays.append(compare_with_model(seed, Mood { warmth: seed % 7, pride: 5 }, picks))
  }

  expect stays.has(true) and stays.has(false)
}
