// The evening that's being played, which is kept in the browser, and the endings found so far.
import json { Json }
import storage
import ./rules/endings { Ending, ending_of }
import ./rules/mood { Quarrel }
import ./rules/moves { Move }
import ./rules/script { BookletNumber, Script, read_script }

const acting_time = 1.6s

// The buttons change after each move, so the second half of a double click would be a move that
// nobody chose.
const double_click_time = 300ms

data Saved { script: Text = "", endings: List<Ending> = [] }
Saved is Json

live saved = storage.slot("some-assembly-required", Saved {})

pub live script = read_script(@saved.value.script)
pub live evening = @script?.perform()
pub live endings_found = @saved.value.endings

// Whether the stage is still acting out the last turn. The next move needn't wait for it.
pub live is_acting = act_out.running

pub fn begin(quarrel: Quarrel, booklet: BookletNumber) {
  text = Script { quarrel, booklet }.text()
  @saved.change(it => it.script = copy text)
}

pub fn put_away() { @saved.change(it => it.script = "") }

pub action play(move: Move) {
  skip if running

  shown = copy @saved.value.script
  if not @saved.change(it => it.add_move(move, shown)) { return }
  act_out()
  await sleep(double_click_time)
}

// Returns false if the saved evening doesn't allow the move, or isn't the one that was `shown` when
// the move was chosen. Another tab may have played on.
fn Saved.add_move(edit self, move: Move, shown: Str) -> Bool {
  claim if result { old @script == shown } else { identical(self, old self) }

  if @script != shown { return false }
  var longer = read_script(@script) else return false
  longer.moves.push(move)
  played = longer.perform() else return false
  @script = longer.text()
  if played.is_over() and not @endings.has(ending_of(played)) { @endings.push(ending_of(played)) }
  true
}

action act_out() {
  restart if running

  await sleep(acting_time)
}
