// What each of the two can do in a turn, and the record that a turn leaves.
import ./mood { Feeling, Felt }
import ./parts { Part }
import ./teamwork { Effort, Job, Outcome }
import ./wardrobe { Wardrobe, Way }

// The player's choice.
pub type Move =
  | work(Job)
  | hold
  | point(Way)    // At the diagram, to say which way round the next part goes.
  | ask_for_page  // By pointing at the tear, since your partner has the other half.
  | accuse
  | own_up
  | make_tea
  | offer_mug
  | go_to_bed
  | show(Part)  // The tape that you put on it in secret.

pub type Errand = phone | tea | air

// The partner's choice.
pub type Reply =
  | work(Job)
  | follow(Part, Way)  // Fits the part the way that you pointed, against their own reading.
  | hold
  | watch
  | nod
  | give_way
  | refuse
  | share_page
  | fold_arms
  | glare
  | look_away
  | own_up
  | leave(Errand)
  | away(Errand)

pub fn Move.effort(self) -> Effort {
  claim (result == :help) == (self == :hold)
  claim every job: Job { (result == :work(job)) == (self == :work(job)) }

  match self {
    :work(job) => :work(job)
    :hold => :help
    else => :idle
  }
}

pub fn Reply.effort(self) -> Effort {
  claim (result == :help) == (self == :hold)
  claim (result is :work(_)) == (self is :work(_) | :follow(_, _))
  claim if self is :work(job) { result == :work(job) }
  claim if self is :follow(part, way) { result == :work(:fit(part, way)) }

  match self {
    :work(job) => :work(job)
    :follow(part, way) => :work(:fit(part, way))
    :hold => :help
    else => :idle
  }
}

// Whether there's anything for you to hold steady. If not, your `:hold` is only waiting.
pub fn Reply.is_at_work_on_wardrobe(self) -> Bool { @effort() is :work(job) and job != :search }

// What the two of them did in a turn, and the wardrobe that it left. This is all that's known
// before your partner has taken it in.
pub data Deeds {
  yours: Move,
  theirs: Reply,
  outcome: Outcome,
  wardrobe: Wardrobe,
  partner_came_back: Bool,  // As the turn ended, even if only to leave again.
}

pub fn Deeds.partner_saw(self) -> Bool { @theirs is not :away(_) }

// Whether they had the wardrobe in sight as the turn ended, having never left or just come back.
pub spec fn Deeds.partner_saw_the_end(self) -> Bool {
  @theirs is not :away(_) or @partner_came_back
}

pub fn Deeds.taped_in_secret(self) -> Part? {
  if @outcome is :taped(part, :you) and not @partner_saw() { part } else { none }
}

// One turn, which becomes one picture in the manual of the evening. `minute`, `wardrobe` and
// the meters are as they stood when it was over.
pub data Frame {
  yours: Move,
  theirs: Reply,
  outcome: Outcome,
  wardrobe: Wardrobe,
  partner_came_back: Bool = false,
  minute: Int = 0,
  warmth: Int = 0,
  pride: Int = 0,
  feelings: List<Felt> = [],
  culprit: Part? = none,  // A mistake that has come to light, and hasn't been dealt with.
  secrets: List<Part> = [],  // The parts with tape that your partner doesn't know of.
  noticed: Part? = none,  // The culprit, if this is the turn in which they first saw its snag.
  exposed: List<Part> = [],  // The secrets that came out in this turn, in the booklet's order.
  felt_about_news: List<Feeling> = [],  // What they felt about `noticed`, and then `exposed`.
}

pub spec fn Frame.deeds(self) -> Deeds {
  Deeds {
    yours: @yours,
    theirs: @theirs,
    outcome: @outcome,
    wardrobe: @wardrobe,
    partner_came_back: @partner_came_back,
  }
}

pub fn Frame.partner_saw(self) -> Bool { @theirs is not :away(_) }

pub fn Frame.partner_found_secret(self) -> Bool {
  not @exposed.is_empty() and @yours is not :show(_)
}

// The wrong part, if they first saw its snag as they came back.
pub fn Frame.snag_found_on_return(self) -> Part? {
  if @partner_came_back { @noticed } else { none }
}

// Whether a secret came out, or they came back to a snag that was news to them.
pub fn Frame.has_surprise(self) -> Bool {
  not @exposed.is_empty() or @snag_found_on_return() is not none
}

pub fn Frame.you_waited(self) -> Bool { @yours == :hold and not @theirs.is_at_work_on_wardrobe() }

pub fn Frame.you_saw(self) -> Bool { @yours != :make_tea }
