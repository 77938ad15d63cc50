// The pictures on the cover.
import ../rules/wardrobe { Person }
import ./diagram { as_printed_up_to }
import ./figure { Figure }
import ./furniture { Furniture }
import ./plate { Plate }
import ./poses { Face, Pose }

view Standing(person: Person, x: Int, facing: Int, pose: Pose, face: Face) {
  <g transform="translate({x} 0) scale({facing} 1)">
    <Figure person={person} pose={pose} face={face}/>
  </g>
}

pub view CoverArt() {
  <svg
    class="drawing"
    viewBox="0 -310 560 330"
    role="img"
    aria-label="Two people stand with their backs to each other, and to a picture of a wardrobe."
  >
    <path class="ground" d="M0,-28 H560"/>
    <g class="printed" transform="translate(184 -4)">
      <Furniture wardrobe={as_printed_up_to(:knobs)}/>
    </g>
    <Standing person={:you} x={92} facing={-1} pose={:folded} face={:glum}/>
    <Standing person={:partner} x={470} facing={1} pose={:folded} face={:cross}/>
    <Storm x={92}/>
    <Storm x={470}/>
  </svg>
}

view Storm(x: Int) {
  <g class="storm" transform="translate({x} -258)">
    <path class="bolt" d="M0,10 -9,28 0,26 -4,42 11,20 2,22 8,10Z"/>
    <path class="cloud" d="M-22,12 A13,13 0 0 1 -20,-13 A18,18 0 0 1 13,-17 A15,15 0 1 1 22,12Z"/>
  </g>
}

pub type Lesson = read | lift | blame

// Each lesson is drawn as the warnings at the front of a real booklet are.
pub view LessonArt(lesson: Lesson) {
  <svg class="drawing" viewBox="0 -230 520 250" aria-hidden="true">
    match lesson {
      :read => {
        <circle class="cloud" cx="110" cy="-105" r="98"/>
        <g transform="translate(110 -105) rotate(135) scale(1.4)">
          <Plate part={:base} choice={:a}/>
        </g>
        <g transform="translate(310 -125) scale(1.3)"><Plate part={:base} choice={:a}/></g>
        <g transform="translate(440 -125) scale(1.3)"><Plate part={:base} choice={:b}/></g>
        <path class="tick" d="M290,-20 304,-6 332,-38"/>
        <path class="strike" d="M424,-38 456,-6 M456,-38 424,-6"/>
      }
      :lift => {
        <Standing person={:you} x={56} facing={1} pose={:straining} face={:worried}/>
        <path class="strike" d="M10,-215 200,5 M200,-215 10,5"/>
        <rect class="cloud" x="348" y="-200" width="84" height="170"/>
        <Standing person={:you} x={286} facing={1} pose={:holding} face={:happy}/>
        <Standing person={:partner} x={494} facing={-1} pose={:holding} face={:happy}/>
      }
      :blame => {
        <Standing person={:you} x={70} facing={1} pose={:taping} face={:worried}/>
        <g transform="translate(146 0) scale(0.76)">
          <Furniture wardrobe={as_printed_up_to(:top)} culprit={:left_side}/>
        </g>
        <Standing person={:partner} x={440} facing={1} pose={:phoning} face={:blank}/>
      }
    }
  </svg>
}
