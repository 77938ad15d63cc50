// How your partner chooses. They're given only what they can see and remember, and never the
// wardrobe itself, so they can't act on something that they've no way of knowing.
import ./blame { Blame, acts_on }
import ./mood { Mood, warmth_to_make_tea, warmth_to_share }
import ./moves { Move, Reply }
import ./parts { Part }
import ./teamwork { Job }
import ./wardrobe { Way }

// How many turns they'll leave a mistake unowned before they tape it themselves.
pub const patience = 2

// What they make of the evening's `Snag`, which is worked out afresh for each turn. `first_off` is
// the next part to take off, to get at the culprit.
pub data SnagOutlook {
  culprit: Part,
  first_off: Part,
  blame: Blame,
  is_owned: Bool,
  turns_waited: Int,
}

// Whether there's nothing left to do about it but take things apart.
pub fn SnagOutlook.is_settled(self) -> Bool { @is_owned or @blame == :booklet }

pub data Outlook {
  mood: Mood,
  next: Part,
  reading: Way = :as_printed,
  is_persuaded: Bool = false,  // The reading is one that you talked them into, and stand by.
  is_their_turn: Bool = false,
  is_short_of_screws: Bool = false,
  snag: SnagOutlook? = none,
  own_work: List<Part> = [],  // The parts that they remember fitting their own way.
}

// What they mean to do this turn, which the player is shown before choosing.
pub fn intent(outlook: Outlook) -> Reply {
  if outlook.snag is some(snag) { return face(snag, outlook.mood) }

  can_do_it_alone = outlook.is_their_turn and not outlook.next.is_heavy
  if not outlook.mood.will_help() and not can_do_it_alone { return :fold_arms }
  if outlook.is_short_of_screws { return :work(:search) }
  if not outlook.is_their_turn { return :hold }
  if outlook.is_persuaded { return :follow(outlook.next, outlook.reading) }
  :work(:fit(outlook.next, outlook.reading))
}

fn face(snag: SnagOutlook, mood: Mood) -> Reply {
  if snag.is_settled() {
    can_go_ahead = mood.will_help() or not snag.first_off.is_heavy
    return if can_go_ahead { :work(:take_off(snag.first_off)) } else { :fold_arms }
  }

  is_their_fault = snag.blame is :themselves(_)
  if is_their_fault and mood.gives_way() { return :own_up }
  if snag.turns_waited >= patience { return :work(:tape(snag.culprit)) }
  if is_their_fault { :look_away } else { :glare }
}

// Whether what they do is true to what the page showed them as meaning to do.
pub spec fn keeps_to(shown: Reply, yours: Move, done: Reply) -> Bool {
  // If you wait or hold it steady, they do just that.
  if yours == :hold { return done == shown }

  match shown {
    :away(_) => done == shown
    :fold_arms | :glare => done.effort() == :idle
    // Left alone with their own mistake, they tape it up.
    :look_away => done.effort() == :idle or (yours == :make_tea and done is :work(:tape(_)))
    :hold if yours is :work(:fit(_, _)) => done == :hold
    // They may drop a job, but they never start a different one.
    else => done == shown or done.effort() is not :work(_)
  }
}

// What they do in the end, having seen what you're doing.
pub fn reply(outlook: Outlook, yours: Move) -> Reply {
  claim keeps_to(intent(outlook), yours, result)
  claim acts_on(outlook.snag?.blame, result)
  claim result is not :away(_)

  // Someone who's too cold to help has no hand in moving a heavy part.
  claim if not outlook.mood.will_help() {
    result != :hold and not (result.effort() is :work(job) and job.needs_two())
  }

  meant = intent(outlook)
  warmth = outlook.mood.warmth
  match yours {
    :hold => meant
    :work(job) => reply_to_work(outlook, job)
    :point(way) if way == outlook.reading => :nod
    :point(_) => if is_fitting(meant) and outlook.mood.gives_way() { :give_way } else { :refuse }
    :ask_for_page => if warmth >= warmth_to_share { :share_page } else { :refuse }
    :offer_mug => if warmth >= warmth_to_make_tea { :leave(:tea) } else { :refuse }
    :accuse => reply_to_accusation(outlook)
    :own_up => if meant == :own_up { :own_up } else { :nod }
    :make_tea => when_left_alone(outlook)
    :show(_) | :go_to_bed => :watch
  }
}

pub fn is_fitting(theirs: Reply) -> Bool { theirs is :work(:fit(_, _)) | :follow(_, _) }

// Whether this job takes the Allen key out of their hand.
pub fn is_pushing_in(outlook: Outlook, job: Job) -> Bool {
  meant = intent(outlook)
  job is :fit(_, _) | :take_off(_) and (is_fitting(meant) or meant is :work(:tape(_)))
}

// Whether this job undoes work of theirs that nobody has found fault with.
pub fn is_second_guessing(outlook: Outlook, job: Job) -> Bool {
  job is :take_off(part) and outlook.snag is none and outlook.own_work.has(part)
}

fn reply_to_work(outlook: Outlook, job: Job) -> Reply {
  meant = intent(outlook)
  if meant is :fold_arms | :glare | :look_away { return meant }
  if job is :tape(_) | :search { return :watch }
  if not outlook.mood.will_help() { return :fold_arms }
  if outlook.mood.gives_way() { return :hold }
  if is_pushing_in(outlook, job) {
    return if job.needs_two() { meant } else { :fold_arms }
  }

  if is_second_guessing(outlook, job) { :fold_arms } else { :hold }
}

fn reply_to_accusation(outlook: Outlook) -> Reply {
  is_their_fault = outlook.snag is some(snag) and snag.blame is :themselves(_)
  if is_their_fault and outlook.mood.can_be_cornered() { :own_up } else { :leave(:air) }
}

fn when_left_alone(outlook: Outlook) -> Reply {
  meant = intent(outlook)
  if meant == :look_away and outlook.snag is some(snag) { return :work(:tape(snag.culprit)) }

  if meant is :hold | :own_up | :glare { :watch } else { meant }
}
