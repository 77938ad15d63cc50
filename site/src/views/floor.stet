// The screen on which the evening is played.
import ../game
import ./gestures { Gestures }
import ./instructions { Instructions }
import ./partner_card { PartnerCard }
import ./stage { Stage }
import ./tally { Tally }

pub view Floor() {
  <div class="floor">
    <div class="scene">
      <Stage/>
      <PartnerCard/>
    </div>
    <div class="controls" tabindex="-1">
      if game.evening.wardrobe.next_part() is some(part) { <Instructions part={part}/> }
      <Gestures/>
      <Tally wardrobe={game.evening.wardrobe}/>
    </div>
  </div>
}
