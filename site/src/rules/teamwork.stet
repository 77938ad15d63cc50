// What comes of two people's choices. This is the only code that works on the evening's wardrobe.
import json { Json }
import ./parts { Part, holds_in }
import ./wardrobe { Fitting, Person, Wardrobe, Way }

pub type Job = fit(Part, Way) | take_off(Part) | tape(Part) | search

// What one person brings to the wardrobe in a turn.
pub type Effort = work(Job) | help | idle

pub type Outcome =
  | nothing
  | fitted(Part, Way, by: Person)
  | snagged(Part, by: Person)  // This part won't go on, because of an earlier mistake.
  | took_off(Part, by: Person)
  | taped(Part, by: Person)
  | found_fine(Part, by: Person)  // It was going to be taped, but it's the right way round.
  | found_screws(Int, by: Person)
  | too_heavy(Part, by: Person)
  | tug_of_war

// These two cases go into the check on saves and links under their old names. See played.stet.
pub Job is Json { tape as "work_around" }
pub Outcome is Json { taped as "worked_around" }

pub fn Job.needs_two(self) -> Bool {
  match self {
    :fit(part, _) | :take_off(part) => part.is_heavy
    :tape(_) | :search => false
  }
}

// Whether one person is fitting or taking off this part, and the other has chosen to help.
pub spec fn both_choose(part: Part, yours: Effort, theirs: Effort) -> Bool {
  (is_moving(part, yours) and theirs == :help) or (is_moving(part, theirs) and yours == :help)
}

spec fn is_moving(part: Part, effort: Effort) -> Bool {
  effort == :work(:take_off(part)) or any way: Way { effort == :work(:fit(part, way)) }
}

// Whether the outcome says just how each part has changed: which way round it is, who fitted it and
// who taped it.
pub spec fn tells_of_change(outcome: Outcome, before: Wardrobe, after: Wardrobe) -> Bool {
  every part: Part {
    match outcome {
      :fitted(moved, way, by) if moved == part => not before.has(part)
        and after.fitting(part) == Fitting { part, way, by, taped_by: none }
      :took_off(moved, _) if moved == part => before.has(part) and not after.has(part)
      :taped(mistake, by) if mistake == part => before.fitting(part) is some(was)
        and was.taped_by is none
        and after.fitting(part) == Fitting { ..was, taped_by: by }
      else => after.fitting(part) == before.fitting(part)
    }
  }
}

// Whether screws went under the sofa, or came out, just as the outcome says. One is lost in a tug
// of war, and one when a part comes off with nobody holding it. A search finds them all.
pub spec fn tells_of_sofa(
  outcome: Outcome,
  is_held: Bool,
  before: Wardrobe,
  after: Wardrobe,
) -> Bool {
  match outcome {
    :found_screws(count, _) => count == before.under_sofa and after.under_sofa == 0
    :tug_of_war => after.under_sofa == before.under_sofa + min(before.in_dish, 1)
    :took_off(_, _) if not is_held => after.under_sofa == before.under_sofa + 1
    else => after.under_sofa == before.under_sofa
  }
}

// Whether a job for one person got done, if that's what they chose and the other left them to it.
// Only a mistake can stop it.
pub spec fn is_done_alone(
  by: Person,
  own: Effort,
  other: Effort,
  before: Wardrobe,
  outcome: Outcome,
) -> Bool {
  match own {
    _ if other is :work(_) => true
    :work(:search) => outcome is :found_screws(_, _)
    :work(:tape(part)) if before.is_misfitted(part) => outcome == :taped(part, by)
    :work(:tape(part)) if before.fitting(part)?.way == :as_printed =>
      outcome == :found_fine(part, by)
    :work(:take_off(part)) if not part.is_heavy => outcome == :took_off(part, by)
    :work(:fit(part, way)) if not part.is_heavy => outcome
      == if before.obstacle(part) is none { :fitted(part, way, by) } else { :snagged(part, by) }
    else => true
  }
}

// Whether the person that the outcome names had chosen to do that very job.
pub spec fn was_chosen(outcome: Outcome, yours: Effort, theirs: Effort) -> Bool {
  match outcome {
    :fitted(part, way, by) => effort_of(by, yours, theirs) == :work(:fit(part, way))
    :took_off(part, by) => effort_of(by, yours, theirs) == :work(:take_off(part))
    :taped(part, by) | :found_fine(part, by) => effort_of(by, yours, theirs) == :work(:tape(part))
    :found_screws(_, by) => effort_of(by, yours, theirs) == :work(:search)
    :snagged(part, by) | :too_heavy(part, by) => is_moving(part, effort_of(by, yours, theirs))
    :tug_of_war => yours is :work(_) and theirs is :work(_)
    :nothing => true
  }
}

spec fn effort_of(person: Person, yours: Effort, theirs: Effort) -> Effort {
  if person == :you { yours } else { theirs }
}

// Whether this tries to reverse a part that only goes one way.
spec fn is_impossible(effort: Effort) -> Bool {
  effort is :work(:fit(part, :reversed)) and not part.is_reversible()
}

// Whether nothing but a mistake, or a lack of help, could keep this from working.
pub spec fn is_doable(effort: Effort, wardrobe: Wardrobe) -> Bool {
  match effort {
    :work(:fit(part, _)) => wardrobe.is_ready_for(part) and not is_impossible(effort)
    :work(:take_off(part)) => wardrobe.can_take_off(part)
    else => true
  }
}

pub fn carry_out(edit wardrobe: Wardrobe, yours: Effort, theirs: Effort) -> Outcome {
  // A heavy part goes on or comes off only when both choose to move it.
  claim every part: Part {
    if part.is_heavy and wardrobe.has(part) != (old wardrobe).has(part) {
      both_choose(part, yours, theirs)
    }
  }

  // When both do choose to fit a part, and it can go on, it does.
  claim every part: Part {
    if both_choose(part, yours, theirs)
        and yours != :work(:take_off(part))
        and theirs != :work(:take_off(part))
        and (old wardrobe).is_ready_for(part)
        and (old wardrobe).obstacle(part) is none {
      wardrobe.has(part)
    }
  }

  // So when both choose to put a part on or to take it off, only a mistake can stop them.
  claim if is_doable(yours, old wardrobe) and is_doable(theirs, old wardrobe) {
    every part: Part {
      if both_choose(part, yours, theirs) and (old wardrobe).obstacle(part) is none {
        wardrobe.has(part) != (old wardrobe).has(part)
      }
    }
  }

  // And if it does, that's recorded as a snag.
  claim if is_doable(yours, old wardrobe) and is_doable(theirs, old wardrobe) {
    every part: Part {
      if both_choose(part, yours, theirs) and wardrobe.has(part) == (old wardrobe).has(part) {
        result is :snagged(blocked, _) and blocked == part
      }
    }
  }

  claim if result is :snagged(part, _) { wardrobe.obstacle(part) is not none }
  claim if result is :snagged(_, _) { yours is :work(:fit(_, _)) or theirs is :work(:fit(_, _)) }
  claim (result == :tug_of_war) == (yours is :work(_) and theirs is :work(_))
  claim if yours is not :work(_) and theirs is not :work(_) { result == :nothing }

  // A part comes off only if nothing was holding it in.
  claim every part: Part {
    every outer: Part {
      if (old wardrobe).has(outer) and holds_in(outer, part) { wardrobe.has(part) }
    }
  }

  // The outcome tells the truth about what went on and what came off.
  claim every part: Part {
    (wardrobe.has(part) and not (old wardrobe).has(part))
      == (result is :fitted(fitted, _, _) and fitted == part)
  }

  claim every part: Part {
    ((old wardrobe).has(part) and not wardrobe.has(part))
      == (result is :took_off(removed, _) and removed == part)
  }

  claim if not is_impossible(yours) and not is_impossible(theirs) {
    tells_of_change(result, old wardrobe, wardrobe)
  }

  claim was_chosen(result, yours, theirs)
  claim tells_of_sofa(result, yours == :help or theirs == :help, old wardrobe, wardrobe)
  claim if is_doable(yours, old wardrobe) and is_doable(theirs, old wardrobe) {
    is_done_alone(:you, yours, theirs, old wardrobe, result)
      and is_done_alone(:partner, theirs, yours, old wardrobe, result)
  }

  match (yours, theirs) {
    (:work(_), :work(_)) => {
      wardrobe.spill_screw()
      :tug_of_war
    }
    (:work(job), _) => attempt(edit wardrobe, job, :you, theirs == :help)
    (_, :work(job)) => attempt(edit wardrobe, job, :partner, yours == :help)
    else => :nothing
  }
}

fn attempt(edit wardrobe: Wardrobe, job: Job, by: Person, is_helped: Bool) -> Outcome {
  match job {
    :fit(part, _) | :take_off(part) if part.is_heavy and not is_helped => :too_heavy(part, by)
    :fit(part, way) => {
      if wardrobe.fit(part, way, by) { return :fitted(part, way, by) }
      if wardrobe.obstacle(part) is none { :nothing } else { :snagged(part, by) }
    }
    :take_off(part) => {
      if not wardrobe.take_off(part) { return :nothing }

      // With nobody there to catch the screws, one rolls away.
      if not is_helped { wardrobe.spill_screw() }
      :took_off(part, by)
    }
    :tape(part) => {
      if wardrobe.tape(part, by) { return :taped(part, by) }
      if wardrobe.fitting(part)?.way == :as_printed { :found_fine(part, by) } else { :nothing }
    }
    :search => {
      found = wardrobe.under_sofa
      wardrobe.recover_screws()
      :found_screws(found, by)
    }
  }
}
