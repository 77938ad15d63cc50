// Who your partner thinks made a mistake. They go by what they saw, which may not be what happened.
import ./mood { Feeling }
import ./moves { Frame, Reply }
import ./parts { Part }
import ./wardrobe { Way }

// Each case but the last holds the position of the frame that they remember.
pub type Blame = you(evidence: Int) | themselves(evidence: Int) | booklet

// Whether your partner was there as this part went on or came off.
fn saw_it_move(frame: Frame, part: Part) -> Bool {
  claim if frame.theirs is :away(_) { not result }

  frame.partner_saw() and match frame.outcome {
    :fitted(moved, _, _) | :took_off(moved, _) => moved == part
    else => false
  }
}

// Coming back to an empty space is as good as seeing the part come off.
fn found_it_gone(frame: Frame, part: Part) -> Bool {
  frame.partner_came_back and not frame.wardrobe.has(part)
}

// They blame whoever they last saw fit the part, or whoever told them which way to fit it. If they
// didn't see it go on, or have seen it off since, they blame the booklet.
pub fn blame_for(part: Part, frames: [Frame]) -> Blame {
  claim if result is :you(evidence) | :themselves(evidence) {
    is_last_seen_fitting(part, frames, evidence)
  }

  claim if result is :you(evidence) { was_your_call(frames[evidence]) }
  claim if result is :themselves(evidence) { not was_your_call(frames[evidence]) }
  claim if result == :booklet {
    every at in 0..frames.size { not is_last_seen_fitting(part, frames, at) }
  }

  evidence = frames.find_last_where(frame => saw_it_move(frame, part) or found_it_gone(frame, part))
    else return :booklet
  if found_it_gone(frames[evidence], part) { return :booklet }
  match frames[evidence].outcome {
    :fitted(_, _, :you) => :you(evidence)
    :fitted(_, _, :partner) if frames[evidence].theirs is :follow(_, _) => :you(evidence)
    :fitted(_, _, :partner) => :themselves(evidence)
    else => :booklet
  }
}

spec fn is_last_seen_fitting(part: Part, frames: [Frame], at: Int) -> Bool {
  0 <= at < frames.size
    and frames[at].theirs is not :away(_)
    and frames[at].outcome is :fitted(fitted, _, _)
    and fitted == part
    and every later in at + 1..frames.size {
      frames[later].theirs is :away(_) or not moves(frames[later], part)
    }
    and every later in at..frames.size {
      if frames[later].partner_came_back { frames[later].wardrobe.has(part) }
    }
}

spec fn moves(frame: Frame, part: Part) -> Bool {
  (frame.outcome is :fitted(fitted, _, _) and fitted == part)
    or (frame.outcome is :took_off(removed, _) and removed == part)
}

spec fn was_your_call(frame: Frame) -> Bool {
  frame.outcome is :fitted(_, _, :you) or frame.theirs is :follow(_, _)
}

// The way that you pointed, the last time that your partner gave way about this part.
pub spec fn agreed_way(part: Part, frames: [Frame]) -> Way? {
  last = try frames.last()
  if last.yours is :point(way) and last.theirs == :give_way and last.wardrobe.next_part() == part {
    return way
  }

  agreed_way(part, frames[..frames.size - 1])
}

// The way round that your partner last saw you point at for this part, or try to fit it.
pub fn last_way_asked(part: Part, frames: [Frame]) -> Way? {
  claim every way: Way {
    has_taken_back(part, way, frames) == (result is some(asked) and asked != way)
  }

  at = try frames.find_last_where(frame => way_asked(frame, part) is not none)
  way_asked(frames[at], part)
}

fn way_asked(frame: Frame, part: Part) -> Way? {
  if not frame.partner_saw() { return none }
  match frame.yours {
    :point(way) if frame.wardrobe.next_part() == part => way
    :work(:fit(tried, way)) if tried == part => way
    else => none
  }
}

// Whether your partner has seen you ask for the other way round, and not for this one since.
pub spec fn has_taken_back(part: Part, way: Way, frames: [Frame]) -> Bool {
  any at in 0..frames.size {
    asks_for(frames[at], part, if way == :reversed { :as_printed } else { :reversed })
      and every later in at + 1..frames.size { not asks_for(frames[later], part, way) }
  }
}

spec fn asks_for(frame: Frame, part: Part, way: Way) -> Bool {
  frame.theirs is not :away(_)
    and (frame.yours == :work(:fit(part, way))
      or (frame.yours == :point(way) and frame.wardrobe.next_part() == part))
}

// Whether you fitted the part in this turn, or your partner fitted it a way that you had pointed
// and still stood by.
pub spec fn was_your_doing(part: Part, frames: [Frame], at: Int) -> Bool {
  0 <= at < frames.size
    and frames[at].outcome is :fitted(fitted, way, by)
    and fitted == part
    and if by == :you {
      frames[at].yours == :work(:fit(part, way))
    } else {
      agreed_way(part, frames[..at]) == way and not has_taken_back(part, way, frames[..at])
    }
}

// Whether what your partner does or means to do goes with this blame. With no snag there's none.
pub spec fn acts_on(blame: Blame?, theirs: Reply) -> Bool {
  match theirs {
    :glare => blame is some(:you(_))
    :look_away | :own_up => blame is some(:themselves(_))
    else => true
  }
}

// Whether a feeling goes with this blame, as the reason that the page gives for it says.
pub spec fn is_felt_for(blame: Blame?, feeling: Feeling) -> Bool {
  match feeling {
    :let_down | :stonewalled | :brushed_off | :work_wasted => blame is some(:you(_))
    :embarrassed | :given_room | :unburdened | :cornered | :let_off | :face_saved | :ashamed
      | :humbled => blame is some(:themselves(_))
    :common_enemy => blame == some(:booklet)
    else => true
  }
}

// Two evenings that differ only in what went on while your partner was out get the same blame, so
// long as the part was there to come back to in both or in neither.
pub proof fn unseen_turns_change_nothing(part: Part, one: [Frame], other: [Frame]) {
  require one.size == other.size
  require every at in 0..one.size {
    one[at] == other[at]
      or (one[at].theirs is :away(_)
        and other[at].theirs is :away(_)
        and found_it_gone(one[at], part) == found_it_gone(other[at], part))
  }

  claim blame_for(part, one) == blame_for(part, other)
}
