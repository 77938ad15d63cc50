// The couple with the wardrobe that they ended up with.
import ../rules/endings { Peace }
import ../rules/parts { Part }
import ../rules/wardrobe { Person, Wardrobe }
import ./figure { Figure }
import ./furniture { Furniture }
import ./poses { Face, Pose }

// `facing` is 1 for right and -1 for left.
data Stance { x: Int, facing: Int, pose: Pose, face: Face }

table stance(peace: Peace, person: Person) -> Stance {
  :warm    | :you     => Stance { x: 446, facing: 1, pose: :hugging, face: :happy }
  :warm    | :partner => Stance { x: 528, facing: -1, pose: :hugging, face: :happy }
  :thawing | :you     => Stance { x: 70, facing: 1, pose: :offering, face: :blank }
  :thawing | :partner => Stance { x: 490, facing: -1, pose: :akimbo, face: :blank }
  :cold    | :you     => Stance { x: 56, facing: -1, pose: :folded, face: :glum }
  :cold    | :partner => Stance { x: 534, facing: 1, pose: :folded, face: :cross }
}

pub view Portrait(
  wardrobe: Wardrobe,
  secrets: [Part],
  peace: Peace,
  is_open: Bool = false,
  ...svg,
) {
  <svg ... class="drawing portrait" viewBox="0 0 600 340" role="img">
    <path class="ground" d="M0,296 H600"/>
    <g transform="translate({if peace == :warm { 120 } else { 196 }} 322)">
      <Furniture wardrobe={wardrobe} secrets={secrets} is_open={is_open}/>
    </g>
    for person in Person.all {
      at = stance(peace, person)
      <g transform="translate({at.x} 328) scale({at.facing} 1)">
        <Figure person={person} pose={at.pose} face={at.face}/>
      </g>
    }
    if peace == :warm {
      <path
        class="heart"
        transform="translate(487 76)"
        d="M0,18 C-34,-6 -14,-28 0,-10 C14,-28 34,-6 0,18Z"
      />
    }
  </svg>
}
