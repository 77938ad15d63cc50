// Turns what's happening into a tableau: who stands where, how, and with what on their mind.
import ../rules/booklet { Booklet, Choice }
import ../rules/evening { Evening }
import ../rules/moves { Errand, Frame, Reply }
import ../rules/parts { Part }
import ../rules/teamwork { Job, Outcome }
import ../rules/wardrobe { Person, Wardrobe, Way }
import ./poses { Face, Pose }

pub type Sign =
  | hand
  | hourglass
  | yes
  | no
  | storm
  | finger
  | whistle
  | sorry
  | tape
  | undo
  | search
  | page
  | mug
  | puzzle
  | moon
  | fine
  | look
  | found

// Nobody speaks, so a bubble holds a picture: a sign, or one way round for a part.
pub type Thought = sign(Sign) | way(Part, Choice)

pub type Spot = at_wardrobe | at_sofa | apart | well_back | in_doorway | out_of_room

pub data Actor {
  pose: Pose = :standing,
  spot: Spot = :apart,
  thought: Thought? = none,
  face: Face? = none,  // If this is none, the face shows how warm the evening is.
  has_back_turned: Bool = false,
}

pub data Tableau {
  wardrobe: Wardrobe,
  you: Actor,
  partner: Actor,
  warmth: Int,
  minute: Int,
  ghost: Part? = none,
  culprit: Part? = none,
  checked: Part? = none,  // A part that has just turned out to be fine.
  secrets: List<Part>,
  exposed: List<Part> = [],
}

// The moment before you choose. Your partner is shown about to do what they intend. If you waited,
// you go on waiting for as long as the caption says so.
pub fn tableau_now(evening: Evening) -> Tableau {
  next = evening.wardrobe.next_part()
  culprit = evening.situation.snag?.culprit
  idle = if culprit is none { Actor {} } else { Actor { pose: :puzzled, face: :worried } }
  Tableau {
    wardrobe: evening.wardrobe,
    you: if evening.frames.last()?.you_waited() == true { waiting } else { idle },
    partner: for_reply(evening.partners_intent(), evening.booklet),
    warmth: evening.situation.mood.warmth,
    minute: evening.minute,
    ghost: if culprit is none { next } else { none },
    culprit,
    secrets: evening.situation.secrets,
  }
}

pub fn tableau_of(frame: Frame, booklet: Booklet) -> Tableau {
  Tableau {
    wardrobe: frame.wardrobe,
    you: after_outcome(for_move(frame, booklet), :you, frame.outcome),
    partner: partner_in(frame, booklet),
    warmth: frame.warmth,
    minute: frame.minute,
    ghost: if frame.outcome is :snagged(part, _) | :took_off(part, _) | :too_heavy(part, _) {
      part
    } else {
      none
    },
    culprit: frame.culprit,
    checked: if frame.outcome is :found_fine(part, _) { part } else { none },
    secrets: frame.secrets,
    exposed: frame.exposed,
  }
}

fn gesture(pose: Pose, sign: Sign, face: Face? = none) -> Actor {
  Actor { pose, thought: :sign(sign), face }
}

const holding = Actor { pose: :holding, spot: :at_wardrobe, thought: :sign(:hand) }
const waiting = Actor { pose: :waiting, spot: :well_back, thought: :sign(:hourglass) }

fn for_move(frame: Frame, booklet: Booklet) -> Actor {
  match frame.yours {
    :work(job) => for_job(job, booklet)
    :hold => if frame.you_waited() { waiting } else { holding }
    :point(way) => Actor {
      pose: :showing,
      thought: frame.wardrobe.next_part().map(part => way_round(part, way, booklet)),
    }
    :ask_for_page => gesture(:showing, :page)
    :accuse => gesture(:pointing, :finger, face: :cross)
    :own_up => gesture(:confessing, :sorry, face: :glum)
    :make_tea => out_for(:tea)
    :offer_mug => gesture(:offering, :mug)
    :go_to_bed => Actor { ..gesture(:standing, :moon), has_back_turned: true }
    :show(_) => Actor { ..gesture(:presenting, :look, face: :worried), spot: :at_wardrobe }
  }
}

// Finding a secret, being shown one or coming back to a snag takes the place of whatever else they
// were doing.
fn partner_in(frame: Frame, booklet: Booklet) -> Actor {
  actor = after_outcome(for_reply(frame.theirs, booklet), :partner, frame.outcome)
  if not frame.has_surprise() { return actor }

  face: Face = if frame.felt_about_news.sum(feeling => feeling.warmth) > 0 {
    :happy
  } else {
    :cross
  }

  if frame.yours is :show(_) { return Actor { pose: :peering, face } }
  Actor {
    ..gesture(:startled, :found, face: face),
    spot: if frame.partner_came_back { :in_doorway } else { actor.spot },
  }
}

fn for_reply(reply: Reply, booklet: Booklet) -> Actor {
  match reply {
    :work(job) => for_job(job, booklet)
    :follow(part, way) => for_job(:fit(part, way), booklet)
    :hold => holding
    :watch => Actor {}
    :nod | :give_way => gesture(:standing, :yes)
    :refuse => gesture(:folded, :no, face: :cross)
    :share_page => gesture(:showing, :page, face: :happy)
    :fold_arms => Actor { ..gesture(:folded, :storm, face: :cross), has_back_turned: true }
    :glare => gesture(:akimbo, :finger, face: :cross)
    :look_away => Actor { ..gesture(:innocent, :whistle, face: :worried), has_back_turned: true }
    :own_up => gesture(:confessing, :sorry, face: :glum)
    :leave(errand) => Actor { ..out_for(errand), spot: :apart }
    :away(errand) => out_for(errand)
  }
}

fn for_job(job: Job, booklet: Booklet) -> Actor {
  (pose, thought): (Pose, Thought?) = match job {
    :fit(part, way) if part.is_reversible() => (reaching_for(part), way_round(part, way, booklet))
    :fit(part, _) => (reaching_for(part), none)
    :take_off(part) => (reaching_for(part), :sign(:undo))
    :tape(_) => (:taping, :sign(:tape))
    :search => (:searching, :sign(:search))
  }

  Actor { pose, thought, spot: if job == :search { :at_sofa } else { :at_wardrobe } }
}

fn reaching_for(part: Part) -> Pose {
  if part is :base | :drawer { :stooping } else { :fixing }
}

fn way_round(part: Part, way: Way, booklet: Booklet) -> Thought {
  :way(part, booklet.page(part).choice_for(way))
}

fn out_for(errand: Errand) -> Actor {
  actor = match errand {
    :phone => Actor { pose: :phoning }
    :tea => Actor { pose: :offering }
    :air => gesture(:folded, :storm, face: :cross)
  }

  Actor { ..actor, spot: :out_of_room, has_back_turned: true }
}

// Someone whose job didn't go to plan shows it.
fn after_outcome(actor: Actor, person: Person, outcome: Outcome) -> Actor {
  match outcome {
    :snagged(_, by) if by == person => Actor {
      ..gesture(:puzzled, :puzzle, face: :worried),
      spot: :at_wardrobe,
    }
    :found_fine(_, by) if by == person => Actor {
      ..gesture(:inspecting, :fine, face: :happy),
      spot: :at_wardrobe,
    }
    :too_heavy(_, by) if by == person => Actor { ..actor, pose: :straining, face: :worried }
    :tug_of_war => Actor { ..actor, pose: :straining, face: :cross }
    else => actor
  }
}
