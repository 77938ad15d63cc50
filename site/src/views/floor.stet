// The screen on which the evening is played.
import ../game
import ../rules/evening { Evening }
import ../rules/moves { Frame }
import ./gestures { Gestures }
import ./instructions { Instructions }
import ./manual { Manual }
import ./partner_card { PartnerCard }
import ./secrets { Secrets }
import ./snag_sheet { SnagSheet }
import ./stage { Stage }
import ./tally { Tally }

// How much there can be to read under the room. On a phone, floor.css keeps that much space clear.
type Wordiness = usual | long | longest

// `run` is the turns that "Keep holding" has just played, which are all told at once.
fn wordiness(evening: Evening, run: [Frame]) -> Wordiness {
  if run.sum(turn => turn.feelings.size) >= 4 { return :longest }

  // A secret can add a warning to the forecast, and a surprise adds a sentence and a line.
  has_secret = not evening.situation.secrets.is_empty()
  has_surprise = evening.frames.last()?.has_surprise() == true
  if has_secret or has_surprise or not run.is_empty() { :long } else { :usual }
}

pub view Floor(evening: Evening) {
  <div class="floor">
    <div class="scene words-{wordiness(evening, game.just_held).name}">
      <Stage evening={evening}/>
      <PartnerCard evening={evening}/>
    </div>
    <div class="controls" tabindex="-1">
      if evening.situation.snag is some(snag) {
        <SnagSheet evening={evening} snag={snag}/>
      } else if evening.wardrobe.next_part() is some(part) {
        <Instructions evening={evening} part={part}/>
      }
      <Gestures evening={evening}/>
      if not evening.situation.secrets.is_empty() { <Secrets evening={evening}/> }
    </div>
    <Tally wardrobe={evening.wardrobe}/>
  </div>
  <Manual evening={evening} title="The evening so far"/>
}
