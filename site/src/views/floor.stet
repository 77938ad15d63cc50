// The screen on which the evening is played.
import ../game
import ./gestures { Gestures }
import ./instructions { Instructions }
import ./manual { Manual }
import ./partner_card { PartnerCard }
import ./stage { Stage }
import ./tally { Tally }
import ./trouble { Trouble }

pub view Floor() {
  <div class="floor">
    <div class="scene">
      <Stage/>
      <PartnerCard/>
    </div>
    <div class="controls" tabindex="-1">
      if game.evening.situation.snag is some(snag) {
        <Trouble snag={snag}/>
      } else if game.evening.wardrobe.next_part() is some(part) {
        <Instructions part={part}/>
      }
      <Gestures/>
    </div>
    <Tally wardrobe={game.evening.wardrobe}/>
  </div>
  <Manual evening={game.evening} title="The evening so far"/>
}
