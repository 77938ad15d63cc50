// One evening, from the unopened box to bedtime. `play` is the only way to change it.
import ./aftermath { aftermath_of }
import ./blame {
  Blame, acts_on, agreed_way, blame_for, has_taken_back, last_way_asked, was_your_doing,
}
import ./booklet { Booklet }
import ./clock { gesture_minutes, midnight, minutes_taken, tea_minutes }
import ./mood { Mood }
import ./moves { Deeds, Frame, Move, Reply }
import ./partner { Outlook, SnagOutlook, intent, keeps_to, reply }
import ./parts { Part, goes_onto }
import ./secrets { times_exposed, would_expose }
import ./situation { Situation }
import ./teamwork { Job, carry_out, is_doable, was_chosen }
import ./turn_claims {
  accounts_for_screws, blame_for_snag, blames_only_what_was_seen, brings_mistakes_to_light,
  does_light_jobs_alone, does_what_both_choose, feels_each_secret_once, goes_by_the_blame,
  keeps_held_parts_on, keeps_secrets_until_seen, keeps_to_the_forecast, learns_only_by_seeing,
  moves_heavy_parts_together, records_the_feelings, records_the_move, records_the_work,
  records_what_was_noticed, records_who_was_there, stops_to_show_a_secret, warns_of_each_secret,
}
import ./wardrobe { Wardrobe }

pub type Evening {
  pub readonly booklet: Booklet,
  pub readonly wardrobe: Wardrobe,
  pub readonly frames: List<Frame>,
  pub readonly minute: Int,
  pub readonly situation: Situation,
}
  // Your partner remembers just what they last gave way to, until they see how the part goes.
  claim every part: Part {
    @situation.persuaded.get(part)
      == if @is_in_doubt(part) { agreed_way(part, @frames) } else { none }
  }
  // Whoever the record names for a job had chosen it.
  claim every frame in @frames {
    was_chosen(frame.outcome, frame.yours.effort(), frame.theirs.effort())
  }
  // Your partner only counts as following you if you had pointed that way, at that part, and
  // hadn't taken it back.
  claim every at in 0..@frames.size {
    if @frames[at].theirs is :follow(part, way) {
      agreed_way(part, @frames[..at]) == way and not has_taken_back(part, way, @frames[..at])
    }
  }
  // Nobody is blamed for a part that your partner can see is missing.
  claim every part: Part {
    if @is_partner_here() and not @wardrobe.has(part) { blame_for(part, @frames) == :booklet }
  }
  // Nor is anyone blamed for fitting a part that they've seen missing since, if only for a moment.
  claim every part: Part {
    if blame_for(part, @frames) is :you(evidence) | :themselves(evidence) {
      every later in evidence..@frames.size { not saw_it_missing(@frames[later], part) }
    }
  }
  // Every turn but going to bed takes time, and none starts after midnight, so the evening ends.
  claim @minute < midnight + tea_minutes
  claim gesture_minutes * @frames.size
    <= @minute + if @frames.last()?.yours == :go_to_bed { gesture_minutes } else { 0 }
  claim @frames.size <= 48
  // A snag that's shown is a real mistake, which is still in the way.
  claim if @situation.snag is some(snag) { @wardrobe.obstacle(snag.blocked) == snag.culprit }
  claim if @situation.snag is some(snag) { 0 <= snag.turns_waited <= @frames.size }
  // A snag that your partner has in front of them leaves no doubt about how its part goes.
  claim if @situation.snag is some(snag) and (snag.is_noticed or @is_partner_here()) {
    snag.is_noticed and not @is_in_doubt(snag.culprit)
  }
  // A secret is always tape of yours that's still on.
  claim every part: Part {
    if @situation.secrets.has(part) {
      part.is_reversible() and @wardrobe.fitting(part)?.taped_by == :you
    }
  }
  // No part's secret comes out twice in an evening, since it can't be taped again after that.
  claim every part: Part { times_exposed(part, @frames) <= 1 }
  claim every part: Part {
    if times_exposed(part, @frames) > 0 {
      not @is_in_doubt(part)
        and not @situation.secrets.has(part)
        and not @wardrobe.is_misfitted(part)
    }
  }
  // Tape on a snag that your partner has seen is never a secret while they're in the room.
  claim every part: Part {
    if @is_partner_here() and @situation.secrets.has(part) { @is_in_doubt(part) }
  }

// Whether your partner had the wardrobe in sight as this turn ended, and the part wasn't on it.
spec fn saw_it_missing(frame: Frame, part: Part) -> Bool {
  frame.deeds().partner_saw_the_end() and not frame.wardrobe.has(part)
}

pub fn Evening.new(booklet: Booklet, mood: Mood) -> Evening {
  claim result.frames.is_empty() and every part: Part { not result.wardrobe.has(part) }

  Evening { booklet, wardrobe: Wardrobe(), frames: [], minute: 0, situation: Situation { mood } }
}

// Plays one turn. Returns false, and changes nothing, if the move isn't allowed.
pub fn Evening.play(edit self, yours: Move) -> Bool {
  claim never panics
  claim result == old @allows(yours)
  claim if not result { identical(self, old self) }
  claim @booklet == old @booklet

  // The rest are spelled out in turn_claims.stet. These are SPEC.md's four rules.
  claim if result { keeps_held_parts_on(old self, self) }
  claim if result { accounts_for_screws(old self, self) }
  claim if result { blames_only_what_was_seen(old self, self) }
  claim if result { moves_heavy_parts_together(old self, self) }

  // What's chosen gets done, unless a mistake stops it.
  claim if result { does_what_both_choose(old self, self) }
  claim if result { does_light_jobs_alone(old self, self) }
  claim if result { brings_mistakes_to_light(old self, self) }

  // Your partner acts on what they know.
  claim if result { keeps_to_the_forecast(old self, self) }
  claim if result { goes_by_the_blame(old self, self) }
  claim if result { learns_only_by_seeing(old self, self) }

  // A secret is kept until it's seen.
  claim if result { keeps_secrets_until_seen(old self, self) }
  claim if result { feels_each_secret_once(old self, self) }
  claim if result { warns_of_each_secret(old self, self) }
  claim if result { stops_to_show_a_secret(old self, self) }

  // The record is true.
  claim if result { records_the_move(old self, yours, self) }
  claim if result { records_the_work(old self, self) }
  claim if result { records_who_was_there(old self, self) }
  claim if result { records_what_was_noticed(old self, self) }
  claim if result { records_the_feelings(old self, self) }

  if not @allows(yours) { return false }
  next = @wardrobe.next_part() else panic("an evening that isn't over has a part to fit")
  outlook = @outlook(next)
  theirs = @partners_reply(outlook, yours)
  var wardrobe = @wardrobe
  outcome = carry_out(edit wardrobe, yours.effort(), theirs.effort())
  deeds = Deeds { yours, theirs, outcome, wardrobe, partner_came_back: @situation.is_due_back() }
  aftermath = aftermath_of(self, outlook, deeds)

  @wardrobe = deeds.wardrobe
  @minute += minutes_taken(yours, outcome)
  @frames.push(aftermath.frame(deeds, @minute))
  @situation = aftermath.situation
  true
}

pub fn Evening.is_over(self) -> Bool {
  spec is_built = every part: Part { @wardrobe.has(part) }
  claim result == (is_built or @minute >= 4 * 60 or @frames.last()?.yours == :go_to_bed)

  @wardrobe.next_part() is none or @minute >= midnight or @frames.last()?.yours == :go_to_bed
}

pub fn Evening.is_partner_here(self) -> Bool { @situation.outing is none }

pub fn Evening.blame(self, part: Part) -> Blame {
  claim result == blame_for(part, @frames)

  // You're never blamed for a turn in which you neither fitted the part nor stood by that way.
  claim if result is :you(evidence) { was_your_doing(part, @frames, evidence) }

  blame_for(part, @frames)
}

// Whether there's still a choice to make about which way round this part goes.
pub fn Evening.is_in_doubt(self, part: Part) -> Bool {
  part.is_reversible() and not @situation.learned.has(part)
}

pub fn Evening.is_torn(self, part: Part) -> Bool {
  @booklet.page(part).is_torn and @is_in_doubt(part) and not @situation.mended_pages.has(part)
}

pub fn Evening.cups_you_made(self) -> Int { @frames.count(frame => frame.yours == :make_tea) }

pub fn Evening.cups_they_made(self) -> Int { @frames.count(frame => frame.theirs == :leave(:tea)) }

pub fn Evening.snag_outlook(self) -> SnagOutlook? {
  claim result?.culprit == @situation.snag?.culprit
  claim result?.blame == blame_for_snag(@situation.snag, @frames)

  snag = try @situation.snag
  SnagOutlook {
    culprit: snag.culprit,
    first_off: @wardrobe.holding_in(snag.culprit).first() else snag.culprit,
    blame: @blame(snag.culprit),
    is_owned: snag.owner is not none,
    turns_waited: snag.turns_waited,
  }
}

// What your partner goes by in choosing, with `next` as the part to fit.
pub fn Evening.outlook(self, next: Part) -> Outlook {
  claim result.snag?.blame == blame_for_snag(@situation.snag, @frames)
  claim every part: Part {
    result.own_work.has(part) == (blame_for(part, @frames) is :themselves(_))
  }

  own_reading = if @is_in_doubt(next) { @booklet.page(next).partners_reading } else { :as_printed }
  reading = @situation.persuaded.get(next) else own_reading
  is_taken_back = last_way_asked(next, @frames) is some(asked) and asked != reading
  Outlook {
    mood: @situation.mood,
    next,
    reading,
    is_persuaded: reading != own_reading and not is_taken_back,
    is_their_turn: @situation.is_their_turn,
    is_short_of_screws: @wardrobe.in_dish < next.screws,
    snag: @snag_outlook(),
    own_work: Part.all.filter(part => @blame(part) is :themselves(_)),
  }
}

// What your partner means to do this turn.
pub fn Evening.partners_intent(self) -> Reply {
  claim acts_on(blame_for_snag(@situation.snag, @frames), result)

  // With 2 warmth and no mistake in the way, they mean to get on with it.
  claim if @is_partner_here()
      and not @is_over()
      and @situation.snag is none
      and @situation.mood.warmth >= 2 {
    result.effort() != :idle
  }

  // They fit a part the way that they gave way to, or else the way that they read it. They count as
  // following you just when that goes against their reading, and you haven't taken it back.
  claim if result.effort() is :work(:fit(part, way)) {
    if @is_in_doubt(part) {
      own_reading = @booklet.page(part).partners_reading
      way == (agreed_way(part, @frames) else own_reading)
        and (result is :follow(_, _))
          == (way != own_reading and not has_taken_back(part, way, @frames))
    } else {
      result == :work(:fit(part, :as_printed))
    }
  }

  if @situation.outing is some(outing) { return :away(outing.errand) }
  if @is_over() { return :watch }
  intent(@outlook(@wardrobe.next_part() else return :watch))
}

// The secrets that your partner would find in doing what they intend. A hidden mistake may yet stop
// that job, but leaving it out would give the mistake away.
pub fn Evening.secrets_at_risk(self) -> List<Part> {
  claim every part: Part {
    result.has(part)
      == (@situation.secrets.has(part) and match @partners_intent().effort() {
        :work(:fit(outer, _)) => goes_onto(outer).has(part)
        :work(:take_off(outer)) => outer == part or goes_onto(outer).has(part)
        else => false
      })
  }

  :work(job) = @partners_intent().effort() else return []
  @situation.secrets.filter(part => would_expose(job, part))
}

// What they do in the end, having seen your move. `outlook` is theirs as the turn begins.
fn Evening.partners_reply(self, outlook: Outlook, yours: Move) -> Reply {
  proved require not @is_over() and @wardrobe.next_part() == outlook.next
  proved require outlook == @outlook(outlook.next)
  claim (result is :away(_)) == not @is_partner_here()
  claim if @is_partner_here() { result == reply(outlook, yours) }
  claim keeps_to(@partners_intent(), yours, result)
  claim acts_on(blame_for_snag(@situation.snag, @frames), result)
  claim is_doable(result.effort(), @wardrobe)
  claim if result is :follow(part, way) {
    agreed_way(part, @frames) == way and not has_taken_back(part, way, @frames)
  }

  claim if result == :give_way { yours is :point(_) }
  claim if result.effort() is :work(:fit(part, :reversed)) { @is_in_doubt(part) }
  claim if @is_partner_here() and yours is :show(_) { result == :watch }
  claim @situation.snag is none or result.effort() is not :work(:fit(_, _))
  claim if @situation.mood.warmth < 2 {
    result != :hold and not (result.effort() is :work(job) and job.needs_two())
  }

  if @situation.outing is some(outing) { :away(outing.errand) } else { reply(outlook, yours) }
}

// The parts that you can tape on suspicion, in the booklet's order.
pub fn Evening.suspects(self) -> List<Part> {
  // This says nothing of which way round a part is, so the list gives no hint.
  claim every part: Part {
    result.has(part)
      == (not @is_partner_here()
        and @situation.snag is none
        and part.is_reversible()
        and @wardrobe.has(part)
        and @wardrobe.fitting(part)?.taped_by is none)
  }

  if @is_partner_here() or @situation.snag is not none { return [] }
  Part.all.filter(
    part => part.is_reversible() and @wardrobe.has(part) and not @wardrobe.is_taped(part)
  )
}

pub fn Evening.allows(self, move: Move) -> Bool {
  claim if result { is_doable(move.effort(), @wardrobe) }

  // Until the evening is over, you can always wait, go to bed, or take off a part that's free.
  claim if @is_over() { not result }
  claim if not @is_over() and move is :hold | :go_to_bed { result }
  claim if not @is_over() and move is :work(:take_off(part)) {
    result == @wardrobe.can_take_off(part)
  }

  // You can try the next part unless there's a snag to face, or screws to look for.
  claim if not @is_over()
      and move is :work(:fit(part, :as_printed))
      and @wardrobe.next_part() == part {
    result or @situation.snag is not none or @wardrobe.under_sofa > 0
  }

  // You can tape the mistake that's in the way, or a suspect, and nothing else.
  claim if not @is_over() and move is :work(:tape(part)) {
    result == (@situation.snag?.culprit == part or @suspects().has(part))
  }

  // You can show any secret while your partner is in the room, snag or no snag.
  claim if not @is_over() and move is :show(part) {
    result == (@is_partner_here() and @situation.secrets.has(part))
  }

  // You can't skip ahead in the booklet, reverse a part that's known, or gesture at an empty room.
  claim if result and move is :work(:fit(part, _)) {
    @wardrobe.next_part() == part and @situation.snag is none
  }

  claim if result and move is :work(:fit(part, :reversed)) { @is_in_doubt(part) }
  claim if result and not @is_partner_here() { move is :work(_) | :hold | :go_to_bed }

  if @is_over() { return false }
  next = @wardrobe.next_part() else return false
  can_ask = @is_partner_here() and @situation.snag is none
  match move {
    :work(job) => @allows_job(job, next)
    :hold | :go_to_bed => true
    :point(_) => can_ask and @is_in_doubt(next)
    :ask_for_page => can_ask and @is_torn(next)
    :accuse | :own_up => @is_partner_here() and @situation.snag is some(snag) and snag.owner is none
    :make_tea => @is_partner_here()
    :offer_mug => @is_partner_here() and @cups_you_made() > @cups_they_made()
    :show(part) => @is_partner_here() and @situation.secrets.has(part)
  }
}

fn Evening.allows_job(self, job: Job, next: Part) -> Bool {
  match job {
    :fit(part, way) => part == next
      and @situation.snag is none
      and @wardrobe.is_ready_for(part)
      and (way == :as_printed or @is_in_doubt(part))
    :take_off(part) => @wardrobe.can_take_off(part)
    :tape(part) => @situation.snag?.culprit == part or @suspects().has(part)
    :search => @wardrobe.under_sofa > 0
  }
}
