// What your partner feels about a turn that they were in the room for.
import ./blame { Blame, acts_on, is_felt_for }
import ./mood { Feeling }
import ./moves { Move, Reply }
import ./parts { Part }
import ./partner { Outlook, intent, is_fitting, is_pushing_in, is_second_guessing }
import ./secrets { is_about_a_secret }
import ./teamwork { Job, Outcome }

pub fn reactions(outlook: Outlook, yours: Move, theirs: Reply, outcome: Outcome) -> List<Feeling> {
  claim if acts_on(outlook.snag?.blame, theirs) {
    every feeling in result { is_felt_for(outlook.snag?.blame, feeling) }
  }

  claim every feeling in result { not is_about_a_secret(feeling) }

  [to_you(outlook, yours, theirs), to_outcome(outlook, yours, outcome)].filter_map(it => it)
}

// What they feel on first seeing that something has gone wrong.
pub table on_noticing(blame: Blame) -> Feeling {
  :you(_)        => :let_down
  :themselves(_) => :embarrassed
  :booklet       => :common_enemy
}

// Whether this comes from their errand, or from a snag or a secret that they find as they come in.
pub spec fn is_felt_on_returning(feeling: Feeling) -> Bool {
  feeling is :returned_tea | :cooled_off | :let_down | :embarrassed | :common_enemy | :deceived
    | :shielded | :left_out
}

// What they feel about a cup of tea, given how many you've made before.
pub table on_tea(cups_before: Int) -> Feeling? {
  0    => :first_tea
  1    => :second_tea
  else => none
}

fn blames_themselves(outlook: Outlook) -> Bool { outlook.snag?.blame is some(:themselves(_)) }

fn blames_you(outlook: Outlook) -> Bool { outlook.snag?.blame is some(:you(_)) }

fn to_you(outlook: Outlook, yours: Move, theirs: Reply) -> Feeling? {
  match (yours, theirs) {
    (:accuse, :own_up) => :cornered
    (:accuse, _) => :accused
    (_, :own_up) => :unburdened
    (:own_up, _) => if blames_themselves(outlook) { :let_off } else { :apologized_to }
    (:point(_), :give_way | :refuse) if is_fitting(intent(outlook)) => :corrected
    (:work(job), _) => to_job(outlook, job)
    (:hold, :fold_arms) => :waited_for
    (:hold, :look_away) => :given_room
    (:hold, :glare) => :stonewalled
    else => none
  }
}

fn to_job(outlook: Outlook, job: Job) -> Feeling? {
  if job is :tape(_) and blames_themselves(outlook) { return :face_saved }
  if job is :tape(_) and blames_you(outlook) { return :brushed_off }
  if is_second_guessing(outlook, job) { return :second_guessed }
  if is_pushing_in(outlook, job) { :pushed_aside } else { none }
}

fn to_outcome(outlook: Outlook, yours: Move, outcome: Outcome) -> Feeling? {
  match outcome {
    :fitted(part, _, :partner) if yours == :hold => if part.is_heavy {
      :supported
    } else {
      :trusted
    }
    :taped(_, :partner) => if blames_themselves(outlook) { :ashamed } else { :left_to_it }
    :took_off(part, _) => to_undoing(outlook, part)
    else => none
  }
}

// One person's good work has to come off, to get at the other's mistake.
fn to_undoing(outlook: Outlook, part: Part) -> Feeling? {
  is_theirs = outlook.own_work.has(part)
  if is_theirs and blames_you(outlook) { return :work_wasted }
  if not is_theirs and blames_themselves(outlook) { :humbled } else { none }
}
