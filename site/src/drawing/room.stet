// The room behind the couple, and what's lying on its floor.
import ../rules/clock { midnight, time_of_day }
import ../rules/parts { Part }
import ../rules/wardrobe { Wardrobe }
import ./figure { Mug }

pub view Room(minute: Int) {
  <g class="room">
    // The floor runs past the edges, for a stage that's wider than the drawing.
    <rect class="boards" x="-600" y="338" width="1920" height="102"/>
    <path d="M-600,338 H1320"/>
    <path class="doorway" d="M22,338 V158 H110 V338 M610,338 V158 H698 V338"/>
    <NightWindow minute={minute}/>
    <Sofa/>
    <WallClock minute={minute}/>
  </g>
}

// The moon climbs as the evening goes by.
view NightWindow(minute: Int) {
  progress = min(minute, midnight)

  <rect class="night" x="138" y="62" width="104" height="110"/>
  <path
    class="moon"
    d="M4,-11 A12,12 0 1 0 11,6 A10,10 0 0 1 4,-11Z"
    style.translate="{160 + progress / 4}px {150 - progress * 2 / 7}px"
  />
  <path d="M190,62 V172 M138,117 H242 M130,176 H250"/>
}

view Sofa() {
  <path d="M488,338 V352 M588,338 V352"/>
  <rect class="cushion" x="482" y="256" width="112" height="60" rx="14"/>
  <rect class="cushion" x="480" y="304" width="116" height="36" rx="6"/>
  <rect class="cushion" x="470" y="286" width="22" height="54" rx="10"/>
  <rect class="cushion" x="584" y="286" width="22" height="54" rx="10"/>
}

view WallClock(minute: Int) {
  (hours, _) = time_of_day(0)

  <g class="wall-clock" transform="translate(368 52)">
    <circle r="32"/>
    <path d="M0,-26 V-22 M26,0 H22 M0,26 V22 M-26,0 H-22"/>
    <path class="hand hour-hand" d="M0,0 V-14" style.rotate="{hours % 12 * 30 + minute / 2}deg"/>
    <path class="hand minute-hand" d="M0,0 V-23" style.rotate="{minute * 6}deg"/>
  </g>
}

pub view Clutter(wardrobe: Wardrobe, cups: Int) {
  <g class="clutter">
    for i in 0..Part.all.count(part => not wardrobe.has(part)) {
      <path
        class="plank"
        transform="translate({14 + i * 7 % 4 * 3} {432 - i * 5})"
        d="M0,0 V-5 L18,-17 H108 V-12 L90,0Z M0,-5 H90 V0 M90,-5 108,-17"
      />
    }
    for i in 0..wardrobe.under_sofa {
      <g class="lost-screw" transform="translate({574 - i % 8 * 10} 348) rotate(70) scale(0.7)">
        <Screw/>
      </g>
    }
    for i in 0..min(cups, 6) {
      <g transform="translate({700 - i * 30} 432) scale(0.85)"><Mug/></g>
    }
  </g>
}

// A screw is 8 wide and 20 long, with its head at the top.
pub view Screw() {
  <path class="screw" d="M-4,-10 H4 L2,-6 V6 L0,10 -2,6 V-6Z M-3,-2 3,-3 M-3,1.5 3,0.5 M-3,5 3,4"/>
}
