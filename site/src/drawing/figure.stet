// Draws one of the couple, in the manner of the people in flat-pack instructions.
import ../rules/wardrobe { Person }
import ./poses { Arm, Face, Pose, Prop }

pub view Figure(person: Person, pose: Pose, face: Face) {
  <g class="figure figure-{person.name} pose-{pose.name}">
    <Leg path="M9,-82 Q13,-44 12,-7 L24,-7"/>
    <Leg path="M-9,-82 Q-11,-44 -13,-7 L-1,-7"/>
    if pose.lean > 30 { <circle class="skin" cy="-86" r="19"/> }
    <g class="upper" style.rotate="{pose.lean}deg">
      <Limb arm={pose.far}/>
      <path
        class="shirt"
        d="M-24,-76 C-28,-118 -26,-155 0,-155 C26,-155 28,-118 24,-76 Q0,-68 -24,-76Z"
      />
      <g transform="translate(3 -178)">
        <g class="head" style.rotate="{pose.bow}deg"><Head person={person} face={face}/></g>
      </g>
      <g class="near">
        <g transform="translate({pose.near.hand_x} {pose.near.hand_y})"><Held prop={pose.prop}/></g>
        <Limb arm={pose.near}/>
      </g>
    </g>
  </g>
}

// A limb is a wide dark stroke under a narrower colored one, which gives it an outline.
view Leg(path: Str) {
  <path class="leg-outline" d={path}/>
  <path class="leg" d={path}/>
}

view Limb(arm: Arm) {
  <path class="arm-outline" d={arm.path()}/>
  <path class="arm" d={arm.path()}/>
  <circle class="skin hand" cx={arm.hand_x} cy={arm.hand_y} r="6.5"/>
}

view Head(person: Person, face: Face) {
  if person == :partner { <circle class="hair" cx="-18" cy="-24" r="10"/> }
  <path class="skin" d="M22,-10 A24,24 0 1 0 23,7 L33,5 Z"/>
  match person {
    :you => <path
      class="hair"
      d="M-23,6 C-30,-18 -12,-30 6,-27 L20,-30 L17,-19 C4,-17 -6,-20 -10,-12 C-12,-2 -16,4 -23,6Z"
    />
    :partner => <path
      class="hair"
      d="M-21,11 C-32,-16 -6,-34 17,-18 C4,-22 -8,-14 -9,-2 C-12,6 -16,10 -21,11Z"
    />
  }
  <circle class="eye" cx="12" cy="-4" r="2.4"/>
  <path class="feature" d={face.brow}/>
  <path class="feature" d={face.mouth}/>
}

view Held(prop: Prop) {
  match prop {
    :nothing => {}
    :allen_key => <path class="tool" d="M0,10 V-16 H15"/>
    :finger => <path class="tool" d="M0,0 16,-5"/>
    :tape => <circle class="roll" cx="9" cy="-7" r="11"/>
    :lens => {
      <path class="tool" d="M0,0 10,-14"/>
      <circle class="skin" cx="18" cy="-26" r="14"/>
    }
    :torch => {
      <path class="beam" d="M24,-9 74,-30 V30 L24,9Z"/>
      <path class="hair" d="M-8,-5 H14 L24,-9 V9 L14,5 H-8Z"/>
    }
    :phone => <rect class="hair" x="-8" y="-24" width="11" height="26" rx="3"/>
    :page => <path class="skin" d="M-4,-34 30,-38 34,4 0,8Z M5,-24 22,-26 23,-10 6,-8Z"/>
    :board => <rect class="skin" x="-4" y="-34" width="116" height="52" transform="rotate(15)"/>
    :mug => <g transform="translate(15 8)"><Mug/></g>
  }
}

// The origin is the middle of the mug's foot.
pub view Mug() {
  <g class="mug">
    <path class="feature" d="M-9,-15 C-19,-16 -19,-4 -9,-5"/>
    <path class="skin" d="M-9,-20 H9 V-4 Q9,0 5,0 H-5 Q-9,0 -9,-4Z"/>
    <path class="steam" d="M-3,-25 q-4,-4 0,-8 t0,-7 M4,-25 q-4,-4 0,-8"/>
  </g>
}
