// All that carries over from turn to turn, apart from the wardrobe and the record of the evening.
import ./mood { Feeling, Mood }
import ./moves { Deeds, Errand, Move, Reply }
import ./parts { Part }
import ./secrets { comes_out, exposes, is_in_order }
import ./teamwork { Outcome }
import ./wardrobe { Person, Wardrobe, Way }

const turns_per_outing = 2

pub data Outing { errand: Errand, turns_left: Int = turns_per_outing }

// A mistake that has come to light: `blocked` won't go on, because `culprit` is the wrong way
// round.
pub data Snag {
  blocked: Part,
  culprit: Part,
  owner: Person? = none,
  is_noticed: Bool = false,
  turns_waited: Int = 0,
}

pub data Situation {
  mood: Mood,
  outing: Outing? = none,
  snag: Snag? = none,
  is_their_turn: Bool = false,
  has_phone_rung: Bool = false,
  persuaded: Map<Part, Way> = Map(),
  mended_pages: Set<Part> = Set(),  // Torn pages whose halves have been put together.
  learned: Set<Part> = Set(),  // They know how these go, from a snag or a secret that came out.
  secrets: List<Part> = [],  // In the booklet's order.
}

// Remembers what was agreed in a turn, and whose turn is next. `part` was the next one to fit.
pub fn Situation.note_exchange(edit self, part: Part, yours: Move, theirs: Reply) {
  match (yours, theirs) {
    (:point(way), :give_way) => @persuaded[part] = way
    (_, :share_page) => @mended_pages.add(part)
    (:hold, :hold) => @is_their_turn = true
    (_, :leave(errand)) => @outing = Outing { errand }
    else => {}
  }

  if edit @snag is some(snag) {
    if theirs is not :away(_) { snag.turns_waited += 1 }
    if yours == :own_up { snag.owner = :you }
    if theirs == :own_up { snag.owner = :partner }
  }
}

pub fn Situation.note_outcome(edit self, outcome: Outcome, wardrobe: Wardrobe) {
  if outcome is :fitted(_, _, by) { @is_their_turn = by == :you }
  if @snag is some(snag) and not wardrobe.is_misfitted(snag.culprit) { @snag = none }
  if outcome is :snagged(blocked, _) and wardrobe.obstacle(blocked) is some(culprit) {
    @snag = Snag { blocked, culprit }
  }
}

// Whether they're out, and will come back as the next turn ends.
pub fn Situation.is_due_back(self) -> Bool { @outing is some(outing) and outing.turns_left <= 1 }

// Counts a turn of their outing. If that brings them back, returns what it has done for them.
pub fn Situation.pass_outing(edit self) -> Feeling? {
  outing = try copy @outing
  if not @is_due_back() {
    @outing = Outing { ..outing, turns_left: outing.turns_left - 1 }
    return none
  }

  @outing = none
  match outing.errand {
    :phone => none
    :tea => :returned_tea
    :air => :cooled_off
  }
}

// If they've just laid eyes on a snag, they learn how its part goes, and this returns that part.
pub fn Situation.notice_snag(edit self) -> Part? {
  if @outing is none and edit @snag is some(snag) and not snag.is_noticed {
    snag.is_noticed = true
    culprit = snag.culprit
    @learn(culprit)
    return culprit
  }

  none
}

// Keeps any new secret, and returns those that come out. They learn how each of those parts goes.
pub fn Situation.update_secrets(edit self, deeds: Deeds) -> List<Part> {
  claim every part: Part {
    is_secret = old @secrets.has(part) or deeds.taped_in_secret() == part
    is_exposed = is_secret and comes_out(part, deeds, old @learned.has(part))
    result.has(part) == is_exposed
      and @secrets.has(part) == (is_secret and not is_exposed and deeds.wardrobe.has(part))
  }

  claim every part: Part {
    @learned.has(part) == (old @learned.has(part) or result.has(part))
  }

  claim every part: Part {
    @persuaded.get(part) == if result.has(part) { none } else { old @persuaded.get(part) }
  }

  claim is_in_order(result)
  claim (@mood, @outing, @snag) == old (@mood, @outing, @snag)

  at_stake = Part.all.filter(part => @secrets.has(part) or deeds.taped_in_secret() == part)

  // They can only know how a secret's part goes from having seen its snag.
  exposed = at_stake.filter(part => exposes(deeds, part, @learned.has(part)))

  prove every part: Part {
    at_stake.has(part) == (@secrets.has(part) or deeds.taped_in_secret() == part)
  }

  prove is_in_order(Part.all)
  prove is_in_order(at_stake)
  prove is_in_order(exposed)
  prove every part: Part {
    exposed.has(part) == (at_stake.has(part) and comes_out(part, deeds, @learned.has(part)))
  }

  @secrets = at_stake.filter(part => deeds.wardrobe.has(part) and not exposed.has(part))
  prove every part: Part {
    @secrets.has(part)
      == (at_stake.has(part) and deeds.wardrobe.has(part) and not exposed.has(part))
  }

  for i, exposed_part in exposed {
    invariant every part: Part {
      is_done = exposed[..i].has(part)
      @learned.has(part) == (is_done or old @learned.has(part))
        and @persuaded.get(part) == if is_done { none } else { old @persuaded.get(part) }
    }

    @learn(exposed_part)
  }

  exposed
}

fn Situation.learn(edit self, part: Part) {
  @learned.add(part)
  _ = @persuaded.swap_remove(part)
}

// They walk out if they've been hurt and have no warmth left. Otherwise the phone may ring.
pub fn Situation.maybe_leave(edit self, felt: [Feeling], is_phone_due: Bool) {
  if @outing is not none { return }
  if @mood.warmth == 0 and felt.any(feeling => feeling.warmth < 0) {
    @outing = Outing { errand: :air }
  } else if is_phone_due and not @has_phone_rung and @snag is none {
    @outing = Outing { errand: :phone }
    @has_phone_rung = true
  }
}
