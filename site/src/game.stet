// The evening that's being played, which is kept in the browser, and the endings found so far.
import json { Json }
import storage
import ./rules/endings { Ending }
import ./rules/mood { Quarrel }
import ./rules/moves { Move }
import ./rules/played { Played, read_played }
import ./rules/script { BookletNumber, Script }

const acting_time = 1.6s

// The buttons change after each move, so the second half of a double click would be a move that
// nobody chose.
const double_click_time = 300ms

data Saved { script: Text = "", endings: List<Ending> = [] }
Saved is Json

live saved = storage.slot("some-assembly-required", Saved {})

pub live played = read_played(@saved.value.script)
pub live script = @played?.script
pub live evening = @played?.evening
pub live is_save_refused = @saved.is_unreadable or (@played is none and @saved.value.script != "")
pub live endings_found = @saved.value.endings

// Whether the stage is still acting out the last turn. The next move needn't wait for it.
pub live is_acting = act_out.running

pub fn begin(quarrel: Quarrel, booklet: BookletNumber) {
  unopened = Played.of(Script { quarrel, booklet }) else panic("no move has been made")
  _ = save(unopened.text())
}

pub fn put_away() { _ = save("") }

pub action play(move: Move) {
  skip if running

  var longer = copy @script else return
  longer.moves.push(move)
  next = Played.of(longer) else return
  if not save(next.text(), next.ending()) { return }
  act_out()
  await sleep(double_click_time)
}

// Returns false, and catches up, if another tab has saved an evening that this one hasn't shown.
fn save(text: Text, ending: Ending? = none) -> Bool {
  shown = copy @saved.value.script
  @saved.change(it => it.replace(shown, text, ending))
}

fn Saved.replace(edit self, shown: Str, text: Str, ending: Ending?) -> Bool {
  // The only evening that's ever replaced is the one that was shown.
  claim result == (old @script == shown)
  claim if result { @script == text } else { identical(self, old self) }

  // No ending that's been found is lost.
  claim every any_ending: Ending {
    @endings.has(any_ending) == (old @endings.has(any_ending) or (result and ending == any_ending))
  }

  if @script != shown { return false }
  @script = text
  if ending is some(found) and not @endings.has(found) { @endings.push(found) }
  true
}

action act_out() {
  restart if running

  await sleep(acting_time)
}
