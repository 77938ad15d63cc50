// Draws a tableau, in a space that's 720 wide and 440 high.
import icons { Icon }
import ../rules/mood { highest_level }
import ../rules/wardrobe { Person }
import ./figure { Figure }
import ./furniture { Furniture }
import ./plate { Plate }
import ./poses { Face, Pose }
import ./staging { Actor, Sign, Tableau, Thought }

pub view Scene(tableau: Tableau, door_inset: Int = 0) {
  <g transform="translate(270 400)">
    <Furniture
      wardrobe={tableau.wardrobe}
      ghost={tableau.ghost}
      culprit={tableau.culprit}
      checked={tableau.checked}
      secrets={tableau.secrets}
      exposed={tableau.exposed}
    />
  </g>
  <Player person={:you} actor={tableau.you} tableau={tableau} door_inset={door_inset}/>
  <Player person={:partner} actor={tableau.partner} tableau={tableau} door_inset={door_inset}/>
}

// Where someone's feet are. The colder the evening, the further apart the two of them stand.
fn position(person: Person, actor: Actor, tableau: Tableau, door_inset: Int) -> (Int, Int) {
  chill = (highest_level - tableau.warmth) * 6
  match (person, actor.spot) {
    (_, :at_sofa) => (380, 420)
    (:you, :at_wardrobe) => (204, 408)
    (:you, :apart) => (204 - chill, 408)
    (:you, :well_back) => (144, 408)
    (:you, :out_of_room | :in_doorway) => (66 + door_inset, 338)
    (:partner, :at_wardrobe) => (if tableau.wardrobe.has(:right_side) { 520 } else { 500 }, 408)
    (:partner, :apart) if tableau.you.spot == :at_sofa => (604, 408)
    (:partner, :apart | :well_back) => (520 + chill, 408)
    (:partner, :out_of_room | :in_doorway) => (654 - door_inset, 338)
  }
}

table face_at(warmth: Int) -> Face {
  0..=3 => :glum
  4..=6 => :blank
  else  => :happy
}

view Player(person: Person, actor: Actor, tableau: Tableau, door_inset: Int) {
  (x, y) = position(person, actor, tableau, door_inset)

  // Until a side is up, there's nothing to hold that isn't on the floor.
  is_low = actor.pose == :holding and not tableau.wardrobe.has(:left_side)
  pose = if is_low { Pose.steadying } else { actor.pose }
  faces_right = actor.spot == :at_sofa or (person == :you) != actor.has_back_turned

  <g
    class="player {person.name}"
    class.out={actor.spot == :out_of_room}
    class.returning={actor.spot == :in_doorway}
    class.bent={pose.lean > 30}
    style.translate="{x}px {y}px"
  >
    <g transform="scale({if faces_right { 1 } else { -1 }} 1)">
      <Figure person={person} pose={pose} face={actor.face else face_at(tableau.warmth)}/>
    </g>
    if actor.thought is some(thought) { <Bubble thought={thought}/> }
  </g>
}

view Bubble(thought: Thought) {
  <g class="bubble" transform="translate(0 -276)">
    <circle class="cloud" cx="0" cy="52" r="4"/>
    <rect class="cloud" x="-42" y="-38" width="84" height="78" rx="30"/>
    match thought {
      :sign(sign) => <g class="sign sign-{sign.name}" transform="translate(-24 -23) scale(2)">
        <Icon name={icon_for(sign)} width="24" height="24"/>
      </g>
      :way(part, choice) => {
        <g transform="translate(-11 1) scale(0.54)"><Plate part={part} choice={choice}/></g>
        <text class="letter" x="24" y="9">{choice.letter}</text>
      }
    }
  </g>
}

pub table icon_for(sign: Sign) -> icons.Drawing {
  :hand      => icons.hand
  :hourglass => icons.hourglass
  :yes       => icons.check
  :no        => icons.x
  :storm     => icons.cloud_lightning
  :finger    => icons.pointer
  :whistle   => icons.music
  :sorry     => icons.heart_handshake
  :tape      => icons.bandage
  :undo      => icons.rotate_ccw
  :search    => icons.sofa
  :page      => icons.book_open
  :mug       => icons.coffee
  :puzzle    => icons.circle_question_mark
  :moon      => icons.moon
  :fine      => icons.thumbs_up
  :look      => icons.eye
  :found     => icons.circle_alert
}
