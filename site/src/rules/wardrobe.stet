// The wardrobe and its screws. Nothing outside this file can change either.
import ./parts { Part, holds_in, lines_up_with, screws_in_box }

pub type Person = you | partner
pub type Way = as_printed | reversed

// A reversed part can be taped into line, which leaves this many of its screws out.
pub const screws_left_out = 2

// Whoever tapes a mistake keeps the screws that they left out in their pocket.
pub data Fitting { part: Part, way: Way, by: Person, taped_by: Person? = none }

fn Fitting.screws_in_use(self) -> Int {
  if @taped_by is none { @part.screws } else { @part.screws - screws_left_out }
}

fn Fitting.screws_kept_by(self, person: Person) -> Int {
  if @taped_by == person { screws_left_out } else { 0 }
}

pub type Wardrobe {
  fittings: Map<Part, Fitting>,
  pub readonly in_dish: Int,
  pub readonly under_sofa: Int,
}
  claim every part, fitting in @fittings { fitting.part == part }
  // Only a part with a wrong way round is ever reversed, and only a reversed one is ever taped.
  claim every part, fitting in @fittings {
    (fitting.way == :as_printed or part.is_reversible())
      and (fitting.taped_by is none or fitting.way == :reversed)
  }
  // No part is ever on without all the parts that it holds in.
  claim every outer: Part {
    every inner: Part {
      if @has(outer) and holds_in(outer, inner) { @has(inner) }
    }
  }
  // Every screw is somewhere.
  claim @in_dish >= 0 and @under_sofa >= 0
  claim @in_dish + @under_sofa + @screws_in_use() + @in_pocket(:you) + @in_pocket(:partner)
    == screws_in_box
  // The loose screws are just those that the missing parts need, so it can always be finished.
  claim @in_dish + @under_sofa == screws_needed(@fittings)
  // No mistake gets past the step that depends on it, unless someone has taped it.
  claim every part: Part {
    if @has(part) { @obstacle(part) is none }
  }

spec fn screws_needed(fittings: Map<Part, Fitting>) -> Int {
  Part.all.sum(part => if fittings.has(part) { 0 } else { part.screws })
}

pub fn Wardrobe.new() -> Wardrobe {
  claim every part: Part { not result.has(part) }
  claim result.in_dish == screws_in_box

  Wardrobe { fittings: Map(), in_dish: screws_in_box, under_sofa: 0 }
}

pub fn Wardrobe.fitting(self, part: Part) -> Fitting? { @fittings.get(part) }

pub fn Wardrobe.has(self, part: Part) -> Bool { @fitting(part) is not none }

pub fn Wardrobe.is_taped(self, part: Part) -> Bool { @fitting(part)?.taped_by is not none }

// The first part in the booklet that isn't on yet.
pub fn Wardrobe.next_part(self) -> Part? {
  claim (result is none) == every part: Part { @has(part) }
  claim if result is some(next) {
    not @has(next) and every part: Part { part.step() >= next.step() or @has(part) }
  }

  // Once the sofa has been searched, it has all that it needs.
  claim if result is some(next) and @under_sofa == 0 { @is_ready_for(next) }

  Part.all.first_where(part => not @has(part))
}

// The parts that have to come off before this one can, in an order in which they will.
pub fn Wardrobe.holding_in(self, part: Part) -> List<Part> {
  claim every outer: Part { result.has(outer) == (@has(outer) and holds_in(outer, part)) }
  claim if @has(part) { @can_take_off(result.first() else part) }

  Part.all.filter(outer => @has(outer) and holds_in(outer, part)).reversed()
}

// Whether this part is on the wrong way round, and nobody has taped it.
pub fn Wardrobe.is_misfitted(self, part: Part) -> Bool {
  @fitting(part) is some(fitting) and fitting.way == :reversed and fitting.taped_by is none
}

// The earlier mistake that stops this part from going on, if there is one.
pub fn Wardrobe.obstacle(self, part: Part) -> Part? {
  claim every culprit: Part {
    (result == culprit)
      == (lines_up_with(part) == culprit
        and @fitting(culprit) is some(Fitting { way: :reversed, taped_by: none, .. }))
  }

  earlier = try lines_up_with(part)
  if @is_misfitted(earlier) { earlier } else { none }
}

pub fn Wardrobe.screws_in_use(self) -> Int {
  claim result >= 0

  @fittings.values().sum(fitting => fitting.screws_in_use())
}

pub fn Wardrobe.in_pocket(self, person: Person) -> Int {
  claim result >= 0

  @fittings.values().sum(fitting => fitting.screws_kept_by(person))
}

// Whether the part has something to be screwed to, and the dish has the screws for it.
pub fn Wardrobe.is_ready_for(self, part: Part) -> Bool {
  spec is_supported = every inner: Part {
    if holds_in(part, inner) { @has(inner) }
  }

  claim result == (not @has(part) and is_supported and @in_dish >= part.screws)

  not @has(part)
    and @in_dish >= part.screws
    and Part.all.all(inner => @has(inner) or not holds_in(part, inner))
}

pub fn Wardrobe.can_take_off(self, part: Part) -> Bool {
  claim result == (@has(part) and every outer: Part { not (holds_in(outer, part) and @has(outer)) })

  @has(part) and not Part.all.any(outer => @has(outer) and holds_in(outer, part))
}

// Returns false, and changes nothing, if the part won't go on.
pub fn Wardrobe.fit(edit self, part: Part, way: Way, by: Person) -> Bool {
  claim result == (old @is_ready_for(part) and old @obstacle(part) is none)
  claim if result { @has(part) } else { identical(self, old self) }
  claim if result { @screws_in_use() == old @screws_in_use() + part.screws }
  claim @under_sofa == old @under_sofa

  // It goes on the way round that was chosen, if it has two, and isn't taped.
  claim if result and (part.is_reversible() or way == :as_printed) {
    @fitting(part) == Fitting { part, way, by, taped_by: none }
  }

  claim every other: Part { other == part or @fitting(other) == old @fitting(other) }

  if not @is_ready_for(part) or @obstacle(part) is not none { return false }
  @fittings[part] = Fitting { part, way: if part.is_reversible() { way } else { :as_printed }, by }
  @in_dish -= part.screws
  true
}

// Returns false, and changes nothing, if the part isn't on or is held in. All of its screws go back
// to the dish, including any that were in a pocket.
pub fn Wardrobe.take_off(edit self, part: Part) -> Bool {
  spec is_free = every outer: Part { not (holds_in(outer, part) and old @has(outer)) }
  claim result == (old @has(part) and is_free)
  claim if result { not @has(part) } else { identical(self, old self) }
  claim if result { @in_dish == old @in_dish + part.screws }
  claim every other: Part { other == part or @fitting(other) == old @fitting(other) }

  if not @can_take_off(part) { return false }
  _ = @fittings.swap_remove(part)
  @in_dish += part.screws
  true
}

// Tapes a mistake. Returns false, and changes nothing, if this part isn't one.
pub fn Wardrobe.tape(edit self, part: Part, by: Person) -> Bool {
  claim result == old @is_misfitted(part)
  claim if result { @in_pocket(by) == old @in_pocket(by) + screws_left_out }
  claim if not result { identical(self, old self) }
  claim if result and old @fitting(part) is some(was) {
    @fitting(part) == Fitting { ..was, taped_by: by }
  }

  claim every other: Part { other == part or @fitting(other) == old @fitting(other) }
  claim every other: Part { @has(other) == old @has(other) }
  claim every other: Person { other == by or @in_pocket(other) == old @in_pocket(other) }
  claim @in_dish == old @in_dish

  if not @is_misfitted(part) { return false }
  fitting = @fitting(part) else panic("a misfitted part is on")
  @fittings[part] = Fitting { ..fitting, taped_by: by }
  true
}

// One screw rolls from the dish to under the sofa, if the dish has any.
pub fn Wardrobe.spill_screw(edit self) {
  claim @under_sofa == old @under_sofa + min(old @in_dish, 1)
  claim every part: Part { @fitting(part) == old @fitting(part) }

  if @in_dish == 0 { return }
  @in_dish -= 1
  @under_sofa += 1
}

pub fn Wardrobe.recover_screws(edit self) {
  claim @under_sofa == 0
  claim every part: Part { @fitting(part) == old @fitting(part) }

  @in_dish += @under_sofa
  @under_sofa = 0
}
