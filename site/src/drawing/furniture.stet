// Draws the wardrobe as it stands. Each part is tinted for the person who fitted it.
import ../rules/parts { Part }
import ../rules/wardrobe { Person, Wardrobe }
import ./geometry { block_of, landmark, painting_order }

// Each taped part of the frame makes the whole wardrobe lean by this many degrees more.
const lean_per_taped_part = 2

fn lean(wardrobe: Wardrobe) -> Int {
  frame: List<Part> = [:base, :left_side, :right_side, :back]
  lean_per_taped_part * frame.count(part => wardrobe.is_taped(part))
}

// How far a part hangs out of true, in degrees, because of tape on it or behind it.
fn tilt(wardrobe: Wardrobe, part: Part) -> Int {
  match part {
    :shelf | :rail if wardrobe.is_taped(:shelf) => 6
    :top if wardrobe.is_taped(:top) or wardrobe.is_taped(:left_side) => -3
    :drawer if wardrobe.is_taped(:drawer) or wardrobe.is_taped(:right_side) => 5
    :left_door if wardrobe.is_taped(:top) or wardrobe.is_taped(:shelf) => -3
    :right_door if wardrobe.is_taped(:back) => 4
    else => 0
  }
}

// `ghost` is drawn in dashes where it would go, `culprit` is marked as a mistake, and `checked` as
// fine. A mistake that hasn't come to light looks like any other part. The tape on `secrets` is
// hollow, in a dashed ring, and tape that has just been `exposed` is in a burst.
pub view Furniture(
  wardrobe: Wardrobe,
  ghost: Part? = none,
  culprit: Part? = none,
  checked: Part? = none,
  secrets: [Part] = [],
  exposed: [Part] = [],
  highlight: Part? = none,
  is_open: Bool = false,
) {
  <g class="furniture" transform="skewX({-lean(wardrobe)})">
    for part in painting_order {
      if wardrobe.fitting(part) is some(fitting) {
        <g
          class="part part-{part.name} by-{fitting.by.name}"
          class.culprit={culprit == part}
          class.highlight={highlight == part}
        >
          <Piece part={part} degrees={tilt(wardrobe, part)} is_open={is_open}/>
        </g>
      }
    }
    if ghost is some(part) and not wardrobe.has(part) {
      <g class="ghost-part ghost-{part.name}"><Piece part={part}/></g>
    }
    for part in Part.all {
      // An exposed part may have just come off, with its tape.
      if wardrobe.is_taped(part) or exposed.has(part) {
        <Tape
          part={part}
          is_closed={wardrobe.has(:right_door) and not is_open}
          is_secret={secrets.has(part)}
          is_exposed={exposed.has(part)}
        />
      }
    }
    if culprit is some(part) { <Cross part={part}/> }
    if checked is some(part) { <Tick part={part}/> }
  </g>
}

view Piece(part: Part, degrees: Int = 0, is_open: Bool = false) {
  (x, y) = landmark(part)

  <g transform="rotate({degrees} {x} {y})">
    match part {
      :knobs => <Knobs is_open={is_open}/>
      :left_door if is_open => <polygon
        class="face open-door"
        points="0,-260 -56,-246 -56,-50 0,-68"
      />
      :right_door if is_open => <polygon
        class="face open-door"
        points="150,-260 196,-244 196,-48 150,-68"
      />
      :left_door | :right_door => {
        <Board part={part}/>
        <rect class="inlay" x={block_of(part).x + 8} y="-247" width="52" height="170" rx="2"/>
      }
      :rail if is_open => {
        <Board part={part}/>
        <Shirt x={52} owner={:you}/>
        <Shirt x={110} owner={:partner}/>
      }
      else => <Board part={part}/>
    }
  </g>
}

view Board(part: Part) {
  faces = block_of(part).faces()

  <polygon class="face side" points={faces.side}/>
  <polygon class="face upper" points={faces.top}/>
  <polygon class="face front" points={faces.front}/>
}

view Knobs(is_open: Bool) {
  <circle class="knob" cx="73" cy="-40" r="5"/>
  if not is_open {
    <circle class="knob" cx="61" cy="-150" r="5"/>
    <circle class="knob" cx="85" cy="-150" r="5"/>
  }
}

view Shirt(x: Int, owner: Person) {
  <path
    class="shirt shirt-{owner.name}"
    transform="translate({x} -193)"
    d="M0,0 V12 L-19,18 -30,52 -21,55 -17,42 V90 H17 V42 L21,55 30,52 19,18 0,12"
  />
}

// Tape on the back would be behind the doors, so once they're on it's shown wrapping round the
// side.
view Tape(part: Part, is_closed: Bool, is_secret: Bool, is_exposed: Bool) {
  (x, y) = if part == :back and is_closed { (186, -210) } else { landmark(part) }

  <g class="tape tape-{part.name}" class.secret={is_secret} transform="translate({x} {y})">
    if is_secret { <circle r="24"/> }
    if is_exposed {
      <polygon
        class="burst"
        transform="scale(1 0.72)"
        points="0,-40 8,-24 24,-32 21,-15 38,-12 26,0 38,12 21,15 24,32 8,24 0,40 -8,24 -24,32 -21,15 -38,12 -26,0 -38,-12 -21,-15 -24,-32 -8,-24"
      />
    }
    <rect x="-19" y="-5" width="38" height="10" transform="rotate(32)"/>
    <rect x="-19" y="-5" width="38" height="10" transform="rotate(-40)"/>
  </g>
}

view Cross(part: Part) {
  (x, y) = landmark(part)

  <g class="cross" transform="translate({x} {y})">
    <circle r="17"/>
    <path d="M-7,-7 7,7 M7,-7 -7,7"/>
  </g>
}

view Tick(part: Part) {
  (x, y) = landmark(part)

  <g class="tick tick-{part.name}" transform="translate({x} {y})">
    <circle r="17"/>
    <path d="M-8,1 -2,7 8,-6"/>
  </g>
}
