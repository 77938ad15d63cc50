// The screen on which the evening is played.
import ../rules/evening { Evening }
import ./gestures { Gestures }
import ./instructions { Instructions }
import ./manual { Manual }
import ./partner_card { PartnerCard }
import ./secrets { Secrets }
import ./snag_sheet { SnagSheet }
import ./stage { Stage }
import ./tally { Tally }

pub view Floor(evening: Evening) {
  <div class="floor">
    <div class="scene">
      <Stage evening={evening}/>
      <PartnerCard evening={evening}/>
    </div>
    <div class="controls" tabindex="-1">
      if evening.situation.snag is some(snag) {
        <SnagSheet evening={evening} snag={snag}/>
      } else if evening.wardrobe.next_part() is some(part) {
        <Instructions evening={evening} part={part}/>
      }
      <Gestures evening={evening}/>
      if not evening.situation.secrets.is_empty() { <Secrets evening={evening}/> }
    </div>
    <Tally wardrobe={evening.wardrobe}/>
  </div>
  <Manual evening={evening} title="The evening so far"/>
}
