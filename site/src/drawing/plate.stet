// The pattern of holes by which a part's two ways round are told apart.
import ../rules/booklet { Choice }
import ../rules/parts { Part }

// The small holes of way A, on a grid whose rows count down from the large hole's. The large hole
// is at (-1, 0), and way B is the mirror image.
table small_holes(part: Part) -> List<(Int, Int)> {
  :base       => [(-1, 1), (-1, 2), (0, 2)]
  :left_side  => [(1, 0), (0, 1), (1, 2)]
  :right_side => [(1, 1), (0, 2), (-1, 2)]
  :shelf      => [(0, 0), (1, 1), (-1, 2), (1, 2)]
  :top        => [(1, 0), (1, 1), (-1, 2)]
  :back       => [(1, 0), (-1, 1), (0, 2), (1, 2)]
  else        => [(0, 1), (1, 1), (-1, 2)]
}

// A plate is 72 wide and 96 high, centered on the origin, with its notch at the top. Of a torn one,
// only the end with the notch is left, and that looks the same both ways round.
pub view Plate(part: Part, choice: Choice, is_torn: Bool = false) {
  <g class="plate">
    if is_torn {
      <path class="lost" d="M-36,-14 V48 H36 V-18"/>
      <path
        class="board"
        d="M-36,-14 V-48 H-9 L0,-34 9,-48 H36 V-18 L24,-10 14,-19 2,-9 -10,-18 -22,-8Z"
      />
    } else {
      <path class="board" d="M-36,48 V-48 H-9 L0,-34 9,-48 H36 V48Z"/>
      <g class="holes" transform="scale({if choice == :a { 1 } else { -1 }} 1)">
        <circle class="large" cx="-20" cy="-6" r="8"/>
        for i, (column, row) in small_holes(part) key i {
          <circle cx={column * 20} cy={row * 19 - 6} r="3.6"/>
        }
      </g>
    }
    <path class="groove" d="M-36,-26 H36"/>
  </g>
}
