// The evening's booklet. A seed decides how it's printed, where it's torn and how it's misread.
import random
import ./parts { Part }
import ./wardrobe { Way }

// The two ways that a part can lie on the floor. They're mirror images of each other.
pub table Choice | letter: Str {
  a              | "A"
  b              | "B"
}

pub data Page {
  printed: Choice = :a,
  degrees: Int = 0,  // How far round the diagram has been turned.
  is_torn: Bool = false,
  partners_reading: Way = :as_printed,
}

pub fn Page.way_of(self, choice: Choice) -> Way {
  if choice == @printed { :as_printed } else { :reversed }
}

pub fn Page.choice_for(self, way: Way) -> Choice {
  claim @way_of(result) == way

  if @way_of(:a) == way { :a } else { :b }
}

// The phone rings when `phone_rings_at` is the next part to fit.
pub data Booklet { pages: [Page; 11], phone_rings_at: Part? }

pub fn Booklet.page(self, part: Part) -> Page { @pages[Int(part)] }

// When nobody pushes in, the two take turns and these are the reversible parts that each one gets,
// leaving out the base. Tearing and misreading them gives both people something to get wrong.
const your_parts: List<Part> = [:right_side, :top, :drawer]
const their_parts: List<Part> = [:left_side, :shelf, :back]

const awkward_angles = [110, 135, 160, 180, 200, 225, 250]
const gentle_angle = 40

pub fn print_booklet(seed: Int) -> Booklet {
  var rng = random.new(seed)
  torn = rng.sample(your_parts, 2)
  misread = rng.sample(their_parts, 2)

  var pages = [Page {}; 11]
  for part in Part.all {
    if not part.is_reversible() { continue }
    is_misread = misread.has(part) or (torn.has(part) and rng.chance(0.5))
    pages[Int(part)] = Page {
      printed: if rng.chance(0.5) { :a } else { :b },
      degrees: if part == :base {
        gentle_angle
      } else {
        awkward_angles[rng.below(awkward_angles.size)]
      },
      is_torn: torn.has(part),
      partners_reading: if is_misread { :reversed } else { :as_printed },
    }
  }

  Booklet { pages, phone_rings_at: if rng.chance(0.5) { :back } else { :drawer } }
}
