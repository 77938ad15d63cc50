// An evening as it's saved, kept or sent: a check of what happened in it, and then its script. If
// the rules change so that those moves make a different evening, the check no longer matches.
import fnv
import json { Json }
import ./blame { Blame, blame_for }
import ./booklet { Booklet, Choice }
import ./endings { Ending, ending_of }
import ./evening { Evening }
import ./mood { Feeling }
import ./moves { Frame, Move, Reply }
import ./parts { Part }
import ./script { Script, read_script }
import ./teamwork { Outcome }
import ./wardrobe { Person }

// A script, and the evening that it makes by today's rules.
pub type Played { pub readonly script: Script, pub readonly evening: Evening }

// Returns none if the script has a move that the rules don't allow.
pub fn Played.of(script: Script) -> Played? { Played { script, evening: try script.perform() } }

pub fn Played.ending(self) -> Ending? {
  if @evening.is_over() { ending_of(@evening) } else { none }
}

// The check comes first, so that a link which is cut short can't pass for one that never had any.
pub fn Played.text(self) -> Text { "{@check()}-{@script.text()}" }

// Returns none if the text is damaged, or tells of an evening that these rules don't give.
pub fn read_played(text: Str) -> Played? {
  // Saves and links from before there was a check are a bare script.
  if read_script(text) is some(script) { return Played.of(script) }

  (check, some(rest)) = text.cut('-') else return none
  played = try Played.of(try read_script(rest))
  if played.check() == check { played } else { none }
}

// All that has to match for two evenings to be the same one. It holds no wording or drawing, and
// nothing that has yet to come into play. Every check that's been written relies on this very JSON,
// so a new field has to be none wherever it doesn't apply, and a renamed case needs an `as`.
data Account { script: Text, turns: List<Turn>, ending: Ending? }
Account is Json { is_saved = true }

data Turn {
  yours: Move,
  theirs: Reply,
  printed: List<Choice>,  // This tells whether each way round that was chosen is A or B.
  outcome: Outcome,
  minute: Int,
  under_sofa: Int,
  in_pockets: List<Int>,
  culprit: Part?,
  feelings: List<Feeling>,
  warmth: Int,
  pride: Int,
  blame: Blame?,
  exposed: List<(Part, Blame)>?,
}

fn Played.check(self) -> Text {
  frames = @evening.frames
  turns = List.filled_by(frames.size, at => turn_at(at, frames, @evening.booklet))
  account = Account { script: @script.text(), turns, ending: @ending() }
  fnv.hash_32(json.encode(account)).hex(8)
}

fn turn_at(at: Int, frames: [Frame], booklet: Booklet) -> Turn {
  frame = frames[at]
  knows_of_snag = frame.partner_saw() or frame.noticed is not none
  Turn {
    yours: frame.yours,
    theirs: frame.theirs,
    printed: parts_in_question(frame).map(part => booklet.page(part).printed),
    outcome: frame.outcome,
    minute: frame.minute,
    under_sofa: frame.wardrobe.under_sofa,
    in_pockets: Person.all.map(person => frame.wardrobe.in_pocket(person)),
    culprit: frame.culprit,
    feelings: frame.feelings.map(felt => felt.feeling),
    warmth: frame.warmth,
    pride: frame.pride,
    blame: if knows_of_snag {
      frame.culprit.map(part => blame_for(part, frames[..=at]))
    } else {
      none
    },
    exposed: if frame.exposed.is_empty() {
      none
    } else {
      frame.exposed.map(part => (part, blame_for(part, frames[..at])))
    },
  }
}

// The parts that someone pointed at or tried to fit in this turn.
fn parts_in_question(frame: Frame) -> List<Part> {
  var parts = List<Part>()
  if frame.yours is :point(_) and frame.wardrobe.next_part() is some(part) { parts.push(part) }
  for effort in [frame.yours.effort(), frame.theirs.effort()] {
    if effort is :work(:fit(part, _)) { parts.push(part) }
  }

  parts
}
