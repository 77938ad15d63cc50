// Where each part sits, and how that's flattened onto the page. The origin is the wardrobe's bottom
// front left corner, with x to the right, y upward and z away from the reader.
import ../rules/parts { Part }

const width = 150
const height = 262
const depth = 80

const board = 7
const plinth = 16
const inner_width = width - 2 * board
const door_bottom = 68
const door_height = height - door_bottom - 2

pub data Block { x: Int, y: Int, z: Int = 0, width: Int, height: Int, depth: Int }

pub fn block_of(part: Part) -> Block {
  side = Block { x: 0, y: plinth, width: board, height: height - plinth - board, depth }
  door = Block { x: 1, y: door_bottom, z: -5, width: width / 2 - 2, height: door_height, depth: 5 }
  match part {
    :base => Block { x: 0, y: 0, width, height: plinth, depth }
    :left_side => side
    :right_side => Block { ..side, x: width - board }
    :shelf => Block { x: board, y: 206, width: inner_width, height: board, depth }
    :top => Block {
      x: -3,
      y: height - board,
      z: -2,
      width: width + 6,
      height: board,
      depth: depth + 2,
    }
    :back => Block { ..side, z: depth - 2, width, depth: 2 }
    :drawer => Block { x: board, y: plinth + 2, z: -5, width: inner_width, height: 46, depth: 74 }
    :rail => Block { x: board, y: 178, z: 36, width: inner_width, height: 4, depth: 4 }
    :left_door => door
    :right_door => Block { ..door, x: width / 2 + 1 }
    :knobs => Block { x: width / 2 - 20, y: 140, z: -6, width: 40, height: 20, depth: 1 }
  }
}

// Parts that are further from the reader come first, so that nearer ones are painted over them.
pub const painting_order: List<Part> = [
  :base, :back, :left_side, :drawer, :rail, :shelf, :right_side, :top, :left_door, :right_door,
  :knobs,
]

fn flatten(x: Int, y: Int, z: Int) -> (Int, Int) { (x + z * 11 / 20, -y - z * 3 / 10) }

fn corner(x: Int, y: Int, z: Int) -> Text {
  (across, down) = flatten(x, y, z)
  "{across},{down}"
}

// The three faces that show, each as the points of a polygon.
pub data Faces { front: Text, top: Text, side: Text }

pub fn Block.faces(self) -> Faces {
  (left, right) = (@x, @x + @width)
  (low, high) = (@y, @y + @height)
  (near, far) = (@z, @z + @depth)
  Faces {
    front: polygon([
      (left, low, near),
      (right, low, near),
      (right, high, near),
      (left, high, near),
    ]),
    top: polygon([(left, high, near), (right, high, near), (right, high, far), (left, high, far)]),
    side: polygon([(right, low, near), (right, low, far), (right, high, far), (right, high, near)]),
  }
}

fn polygon(corners: [(Int, Int, Int)]) -> Text {
  corners.map(((x, y, z)) => corner(x, y, z)).join(" ")
}

// A point on this part that other parts don't cover, for a mark or a strip of tape.
pub table landmark(part: Part) -> (Int, Int) {
  :base       => (40, -8)
  :left_side  => (6, -120)
  :right_side => (170, -130)
  :shelf      => (60, -210)
  :top        => (96, -272)
  :back       => (100, -140)
  :drawer     => (112, -40)
  :rail       => (90, -190)
  :left_door  => (36, -160)
  :right_door => (110, -160)
  :knobs      => (72, -150)
}

expect Block { x: 0, y: 0, width: 10, height: 5, depth: 20 }.faces().top
  == "0,-5 10,-5 21,-11 11,-11"

expect Part.all.all(part => painting_order.count(other => other == part) == 1)
