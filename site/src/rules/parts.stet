// What comes in the box, and how it goes together.

// The parts are listed in the booklet's order. A heavy one takes two people to fit or to take off.
pub table Part | label: Str   | screws: Int | is_heavy: Bool {
  base         | "base"       | 4           | false
  left_side    | "left side"  | 4           | true
  right_side   | "right side" | 4           | true
  shelf        | "shelf"      | 4           | false
  top          | "top"        | 4           | true
  back         | "back"       | 6           | false
  drawer       | "drawer"     | 4           | false
  rail         | "rail"       | 2           | false
  left_door    | "left door"  | 4           | true
  right_door   | "right door" | 4           | true
  knobs        | "knobs"      | 3           | false
}

pub const screws_in_box = 43

claim Part.all.sum(part => part.screws) == screws_in_box

// The steps that need two people.
claim every part: Part {
  part.is_heavy == (part is :left_side | :right_side | :top | :left_door | :right_door)
}

// The number of the booklet's page that shows this part.
pub fn Part.step(self) -> Int { Int(self) + 1 }

// Whether `outer` holds `inner` in, either directly or by way of other parts.
pub table holds_in(outer: Part, inner: Part) -> Bool {
  :base                     | _                                => false
  _                         | :base                            => true
  :left_side or :right_side | _                                => false
  _                         | :left_side or :right_side        => true
  :back                     | :shelf or :top                   => true
  :rail                     | :shelf                           => true
  :left_door or :right_door | :shelf or :top or :back or :rail => true
  :knobs                    | :knobs                           => false
  :knobs                    | _                                => true
  _                         | _                                => false
}

// The parts that this one goes straight onto, as README.md lists them. It's kept apart from
// `holds_in`, so that a slip in either one is caught by the other.
pub spec fn goes_onto(part: Part) -> [Part] {
  match part {
    :base => []
    :left_side | :right_side => [:base]
    :shelf | :top | :drawer => [:left_side, :right_side]
    :back => [:shelf, :top]
    :rail => [:shelf]
    :left_door | :right_door => [:back, :rail]
    :knobs => [:drawer, :left_door, :right_door]
  }
}

// A part holds in those that it goes onto, all that they hold in, and nothing else.
claim every outer: Part {
  every inner: Part {
    holds_in(outer, inner)
      == any under in goes_onto(outer) { under == inner or holds_in(under, inner) }
  }
}

// Whether `outer` holds `inner` in with no other part between them.
pub fn goes_straight_onto(outer: Part, inner: Part) -> Bool {
  claim result == goes_onto(outer).has(inner)

  holds_in(outer, inner)
    and not Part.all.any(middle => holds_in(outer, middle) and holds_in(middle, inner))
}

// Only a later part holds an earlier one in, so the wardrobe can always be built and taken apart.
claim every outer: Part {
  every inner: Part {
    if holds_in(outer, inner) { outer.step() > inner.step() }
  }
}

// Whatever holds a part in also holds in all that's behind it.
claim every outer: Part {
  every middle: Part {
    every inner: Part {
      if holds_in(outer, middle) and holds_in(middle, inner) { holds_in(outer, inner) }
    }
  }
}

// The earlier part whose holes this one needs. If that was fitted the wrong way round, this is the
// step at which the mistake comes to light.
pub table lines_up_with(part: Part) -> Part? {
  :top        => :left_side
  :back       => :base
  :drawer     => :right_side
  :rail       => :shelf
  :left_door  => :top
  :right_door => :back
  :knobs      => :drawer
  else        => none
}

// A mistake stays hidden for at least three steps.
claim every part: Part {
  if lines_up_with(part) is some(earlier) {
    part.step() - earlier.step() >= 3 and holds_in(part, earlier)
  }
}

// Whether there's a wrong way to fit this part.
pub fn Part.is_reversible(self) -> Bool {
  claim result == any later: Part { lines_up_with(later) == self }

  self is not (:rail | :left_door | :right_door | :knobs)
}
