// What's kept in the browser: the evening that's being played, the endings found so far, and the
// latest manual for each.
import json { Json }
import storage
import ./rules/endings { Ending }
import ./rules/holding { Plan, turns_held }
import ./rules/mood { Quarrel }
import ./rules/moves { Frame, Move }
import ./rules/played { Played, read_played }
import ./rules/script { BookletNumber, Script }

const acting_time = 1.6s

// The buttons change after each move, so the second half of a double click would be a move that
// nobody chose.
const double_click_time = 300ms

data Saved { script: Text = "", endings: List<Ending> = [] }
Saved is Json

data Manuals { by_ending: Map<Ending, Text> = Map() }
Manuals is Json

// The turns that "Keep holding" has just played in this tab. It's empty after anything else.
pub var just_held: List<Frame> = []

live saved = storage.slot("some-assembly-required", Saved {}, on.outside_change: @just_held.clear())

// These have a key of their own, since a tab that's running an older build would drop them from the
// save.
live manuals = storage.slot("some-assembly-required-manuals", Manuals {})

pub live played = read_played(@saved.value.script)
pub live script = @played?.script
pub live evening = @played?.evening
pub live is_save_refused = @saved.is_unreadable or (@played is none and @saved.value.script != "")
pub live kept_manuals = @manuals.value.by_ending

pub live endings_found =
  Ending.all.filter(it => @saved.value.endings.has(it) or @kept_manuals.has(it))

// Whether the stage is still acting out the last turn. The next move needn't wait for it.
pub live is_acting = act_out.running

pub fn begin(quarrel: Quarrel, booklet: BookletNumber) {
  unopened = Played.of(Script { quarrel, booklet }) else panic("no move has been made")
  _ = save(unopened.text())
}

// An evening that an older build finished has no manual yet, so it's kept here too.
pub fn put_away() { _ = save("", latest: copy @played) }

pub fn play(move: Move) { play_plan(:once(move)) }

pub action play_plan(plan: Plan) {
  skip if running

  var longer = copy @script else return
  var held = List<Frame>()
  match plan {
    :once(move) => longer.moves.push(move)
    :keep_holding => {
      held = turns_held(@evening else return)
      if held.is_empty() { return }
      longer.moves.extend(held.map(turn => turn.yours))
    }
  }

  next = Played.of(longer) else return
  if not save(next.text(), latest: next) { return }
  @just_held = held
  act_out()
  await sleep(double_click_time)
}

// Saves `text`, and if the `latest` evening is over, keeps its ending and its manual. If another
// tab has saved an evening that this one hasn't shown, this only catches up, and returns false.
fn save(text: Text, latest: Played? = none) -> Bool {
  shown = copy @saved.value.script
  ending = latest?.ending()
  if not @saved.change(it => it.replace(shown, text, ending)) { return false }
  @just_held.clear()
  if ending is some(reached) and latest?.text() is some(manual) {
    @manuals.change(it => it.keep(reached, manual))
  }

  true
}

fn Manuals.keep(edit self, ending: Ending, manual: Str) {
  claim @by_ending.get(ending) == manual

  // A manual only ever gives way to one with the same ending.
  claim every other: Ending {
    other == ending or @by_ending.get(other) == old @by_ending.get(other)
  }

  @by_ending[ending] = manual
}

fn Saved.replace(edit self, shown: Str, text: Str, ending: Ending?) -> Bool {
  // The only evening that's ever replaced is the one that was shown.
  claim result == (old @script == shown)
  claim if result { @script == text } else { identical(self, old self) }

  // No ending that's been found is lost.
  claim every any_ending: Ending {
    @endings.has(any_ending) == (old @endings.has(any_ending) or (result and ending == any_ending))
  }

  if @script != shown { return false }
  @script = text
  if ending is some(found) and not @endings.has(found) { @endings.push(found) }
  true
}

action act_out() {
  restart if running

  await sleep(acting_time)
}
