// The screen on which the evening is played.
import ../game
import ./gestures { Gestures }
import ./instructions { Instructions }
import ./stage { Stage }

pub view Floor() {
  <div class="floor">
    <div class="scene"><Stage/></div>
    <div class="controls" tabindex="-1">
      if game.evening.wardrobe.next_part() is some(part) { <Instructions part={part}/> }
      <Gestures/>
    </div>
  </div>
}
