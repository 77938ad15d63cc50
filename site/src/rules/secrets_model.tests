// A slow model of secrets, written from the rules in README.md. It watches what each of the two
// does, and shares no code with the game's own secrets.
import random
import ./blame { Blame }
import ./generators { furtive_move, generated_turns }
import ./inquest { Secret, mistakes_in }
import ./mood { Mood }
import ./moves { Frame, Reply }
import ./parts { Part }

type Route = shown | came_back | fitted_onto | took_off_from | saw_it_come_off

table parts_on(taped: Part) -> List<Part> {
  :base                     => [:left_side, :right_side]
  :left_side or :right_side => [:shelf, :top, :drawer]
  :shelf                    => [:back, :rail]
  :top                      => [:back]
  :back                     => [:left_door, :right_door]
  else                      => [:knobs]
}

table reason(blame: Blame, route: Route) -> Str {
  :you(_)        | :shown => "you came clean"
  :themselves(_) | :shown => "you rubbed it in"
  :booklet       | :shown => "you let them in on it"
  :you(_)        | _      => "you hid it from them"
  :themselves(_) | _      => "you covered for them, and never said"
  :booklet       | _      => "you went behind their back"
}

const reasons = [
  "you came clean", "you rubbed it in", "you let them in on it", "you hid it from them",
  "you covered for them, and never said", "you went behind their back",
]

type Model { secrets: Set<Part> = Set(), snags_seen: Set<Part> = Set(), turns_away: Int = 0 }

// Returns the secrets that come out in this turn, and how.
fn Model.observe(edit self, frame: Frame) -> List<(Part, Route)> {
  is_away = frame.theirs is :away(_)
  if is_away { @turns_away += 1 }
  is_back = is_away and @turns_away % 2 == 0
  if is_away and frame.outcome is :taped(part, :you) { @secrets.add(part) }

  var exposed = List<(Part, Route)>()
  for part in Part.all {
    if not @secrets.has(part) { continue }
    route: Route? = match frame.outcome {
      _ if frame.yours == :show(part) => :shown
      :took_off(moved, _) if moved == part => if is_away { none } else { :saw_it_come_off }
      :fitted(moved, _, :partner) if parts_on(part).has(moved) => :fitted_onto
      :took_off(moved, :partner) if parts_on(part).has(moved) => :took_off_from
      _ if is_back and @snags_seen.has(part) => :came_back
      else => none
    }

    if route is some(how) {
      exposed.push((part, how))
      _ = @secrets.swap_remove(part)
    }
  }

  if frame.outcome is :took_off(part, _) {
    _ = @secrets.swap_remove(part)
    _ = @snags_seen.swap_remove(part)
  }

  if (not is_away or is_back) and frame.culprit is some(part) { @snags_seen.add(part) }
  exposed
}

fn is_in_the_way_of(taped: Part, intent: Reply) -> Bool {
  match intent {
    :work(:take_off(part)) if part == taped => true
    :work(:fit(part, _) | :take_off(part)) | :follow(part, _) => parts_on(taped).has(part)
    else => false
  }
}

// Plays an evening beside the model, and returns how each secret came out and what they felt.
fn compare_with_model(seed: Int, mood: Mood, picks: [u8]) -> List<(Route, Text)> {
  turns = generated_turns(seed, mood, picks, furtive_move)
  var model = Model {}, seen = List<(Route, Text)>()

  // What the closing account should say of each secret, by the turn in which its part went on.
  var fitted_at = Map<Part, Int>(), account = Map<Int, Secret>()
  for at, turn in turns {
    (before, frame, evening) = (turn.before, turn.frame, turn.after)
    exposed = model.observe(frame)
    expect frame.exposed == exposed.map(((part, _)) => part)
    expect frame.secrets == Part.all.filter(part => model.secrets.has(part))
    expect evening.situation.secrets == frame.secrets
    expect before.secrets_at_risk()
      == before.situation.secrets.filter(part => is_in_the_way_of(part, before.partners_intent()))

    felt = frame.feelings.map(it => "{it.feeling.reason}")
    about_secrets = exposed.map(((part, route)) => "{reason(before.blame(part), route)}")
    expect felt == felt.filter(it => not reasons.has(it)) + about_secrets
    if frame.outcome is :fitted(part, _, _) { fitted_at[part] = at }
    for part in model.secrets {
      account[fitted_at.get(part) else panic("it's on")] = :never_seen
    }

    for i, (part, route) in exposed {
      blame = before.blame(part)
      account[fitted_at.get(part) else panic("it was on")] = if route == :shown {
        :shown(at, blame)
      } else {
        :found(at, blame)
      }

      expect not evening.is_in_doubt(part)
      expect evening.frames.count(it => it.exposed.has(part)) == 1
      seen.push((route, about_secrets[i]))
    }
  }

  for mistake in mistakes_in(turns.map(turn => turn.frame)) {
    expect mistake.secret == account.swap_remove(mistake.made_at)
  }

  expect account.size == 0
  seen
}

test "secrets agree with the model in any evening" (seed: Int, mood: Mood, picks: [u8; 48]) {
  _ = compare_with_model(seed, mood, picks)
}

test "they agree in evenings that have every way of coming out, and every feeling about it" {
  var rng = random.new(1), seen = List<(Route, Text)>()
  for seed in 0..400 {
    picks = List.filled_by(48, _ => u8(rng.below(256)))
    seen.append(compare_with_model(seed, Mood { warmth: 6, pride: 5 }, picks))
  }

  expect Route.all.filter(route => not seen.any(it => it.0 == route)) == []
  expect reasons.filter(words => not seen.any(it => it.1 == words)) == []
}
