// One turn, drawn as a step in a manual.
import ../rules/booklet { Booklet }
import ../rules/moves { Frame }
import ../words { caption }
import ./scene { Scene }
import ./staging { tableau_of }

// The picture is narrower than the room, so its doors are this much nearer the wardrobe.
const door_inset = 82

pub view Picture(frame: Frame, booklet: Booklet) {
  tableau = tableau_of(frame, booklet)

  <svg class="drawing" viewBox="92 80 548 342" role="img" aria-label={caption(frame, booklet)}>
    <g fill="none" stroke="var(--faint)" stroke-width="3">
      if not frame.you_saw() {
        <path class="door" d="M{22 + door_inset},340 V158 h88 V340Z"/>
      }
      if not frame.partner_saw() {
        <path class="door" d="M{610 - door_inset},340 V158 h88 V340Z"/>
      }
    </g>
    <Scene tableau={tableau} door_inset={door_inset}/>
  </svg>
}
