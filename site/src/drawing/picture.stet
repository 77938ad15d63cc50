// One turn, drawn as a step in a manual.
import ../rules/booklet { Booklet }
import ../rules/moves { Frame }
import ../words { caption }
import ./scene { Scene }
import ./staging { tableau_of }

pub view Picture(frame: Frame, booklet: Booklet) {
  tableau = tableau_of(frame, booklet)
  is_anyone_out = not frame.you_saw() or not frame.partner_saw()

  <svg
    class="drawing"
    viewBox={if is_anyone_out { "14 0 692 432" } else { "92 80 548 342" }}
    role="img"
    aria-label={caption(frame, booklet)}
  >
    <g fill="none" stroke="var(--faint)" stroke-width="3">
      if tableau.you.spot == :out_of_room { <path d="M22,340 V158 H110 V340Z"/> }
      if tableau.partner.spot == :out_of_room { <path d="M610,340 V158 H698 V340Z"/> }
    </g>
    <Scene tableau={tableau}/>
  </svg>
}
