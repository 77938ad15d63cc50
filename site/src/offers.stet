// What there is to press for each move: its button's label, its key and any hint. The buttons, the
// keyboard and Help's list of keys all come from here.
import widgets/shortcuts { Command, Keys }
import ./drawing/staging { Sign }
import ./rules/booklet { Choice, Page }
import ./rules/clock { tea_minutes }
import ./rules/evening { Evening }
import ./rules/holding { Plan, part_to_free, secrets_found, turns_held }
import ./rules/mood { warmth_to_make_tea, warmth_to_share }
import ./rules/moves { Move }
import ./rules/partner { SnagOutlook }
import ./rules/parts { Part }
import ./rules/reactions { on_tea }
import ./words { holding_hint }

pub data Offer { plan: Plan, label: Text, keys: Keys }

fn offer(move: Move, label: Str, keys: Keys) -> Offer { Offer { plan: :once(move), label, keys } }

// The keys that work now. Going to bed has none, and nor does taking off a part from the list.
pub fn commands(evening: Evening) -> List<Command<Plan>> {
  next = evening.wardrobe.next_part() else return []
  taping = evening.suspects()
    .map(part => offer(Picker.tape.move_on(part), Picker.tape.label_for(part), step_key(part)))

  (on_the_page(evening, next) + gestures(evening).map(it => it.offer) + taping)
    .filter(it => it.plan.is_allowed(evening))
    .map(it => Command { id: it.plan, label: it.label, keys: it.keys })
}

// Only the first seven parts can be taped, so the number of a part's step is one key.
fn step_key(part: Part) -> Keys { "{part.step()}" }

// The buttons on the booklet's page for this part, whether or not they can be pressed.
fn on_the_page(evening: Evening, part: Part) -> List<Offer> {
  if not evening.is_in_doubt(part) { return [fit_only_way(part)] }
  page = evening.booklet.page(part)
  Choice.all.map(choice => fit_way(part, page, choice))
    + Choice.all.map(choice => point_at(page, choice))
}

pub fn fit_only_way(part: Part) -> Offer {
  offer(:work(:fit(part, :as_printed)), "Fit the {part.label}", "f")
}

pub fn fit_way(part: Part, page: Page, choice: Choice) -> Offer {
  offer(:work(:fit(part, page.way_of(choice))), "Fit way {choice.letter}", "{choice.name}")
}

pub fn point_at(page: Page, choice: Choice) -> Offer {
  offer(:point(page.way_of(choice)), "Point at {choice.letter}", "shift+{choice.name}")
}

// An offer whose button is under the booklet, with a sign and a hint.
pub data Gesture { offer: Offer, hint: Text, sign: Sign, has_warning: Bool = false }

fn gesture(move: Move, label: Str, keys: Keys, hint: Str, sign: Sign) -> Gesture {
  Gesture { offer: offer(move, label, keys), hint, sign }
}

pub fn gestures(evening: Evening) -> List<Gesture> {
  var all: List<Gesture> = [holding(evening)]
  if keep_holding(evening) is some(run) { all.push(run) }
  all.push(tea(evening))
  if evening.snag_outlook() is some(snag) { all.append(remedies(evening, snag)) }

  tear_hint = "Robin shares at {warmth_to_share} warmth"
  mug_hint = "Robin goes, at {warmth_to_make_tea} warmth"
  all.extend([
    gesture(:ask_for_page, "Point at the tear", "p", tear_hint, :page),
    gesture(:offer_mug, "Hold out your mug", "m", mug_hint, :mug),
    gesture(:work(:search), "Look under the sofa", "s", "Get the lost screws back", :search),
  ])
  all.append(evening.situation.secrets.map(showing))
  all.filter(it => it.offer.plan.is_allowed(evening))
}

fn holding(evening: Evening) -> Gesture {
  intent = evening.partners_intent()
  if intent.is_at_work_on_wardrobe() {
    return gesture(:hold, "Hold it steady", "h", "Let Robin do it", :hand)
  }

  hint = match intent {
    :work(:search) => "Let Robin look"
    :hold => "Give Robin your turn"
    :fold_arms => "Robin may thaw"
    :look_away | :own_up => "Give Robin room"
    :glare => "Admit nothing"
    else => "Touch nothing"
  }

  gesture(:hold, "Wait", "h", hint, :hourglass)
}

fn keep_holding(evening: Evening) -> Gesture? {
  culprit = try part_to_free(evening)
  at_risk = secrets_found(turns_held(evening))
  Gesture {
    offer: Offer { plan: :keep_holding, label: "Keep holding", keys: "k" },
    hint: holding_hint(culprit, at_risk),
    sign: :hand,
    has_warning: not at_risk.is_empty(),
  }
}

fn tea(evening: Evening) -> Gesture {
  is_wanted = on_tea(evening.cups_you_made()) is not none
  hint = if is_wanted {
    "{tea_minutes} minutes out of the room"
  } else {
    "Robin has had enough tea"
  }

  gesture(:make_tea, "Make tea", "t", hint, :mug)
}

fn remedies(evening: Evening, snag: SnagOutlook) -> List<Gesture> {
  first = snag.first_off
  fitter = if evening.wardrobe.fitting(first)?.by == :you { "your own" } else { "Robin's" }
  undo_hint = "Undo {fitter} work"
  [
    gesture(:own_up, "Own up", "o", "Then take it apart together", :sorry),
    gesture(:accuse, "Point at Robin", "p", "Demand an admission", :finger),
    gesture(:work(:take_off(first)), "Take off the {first.label}", "u", undo_hint, :undo),
    gesture(:work(:tape(snag.culprit)), "Work around it", "w", "Quick, but crooked", :tape),
  ]
}

fn showing(part: Part) -> Gesture {
  label = "Show the taped {part.label}"
  gesture(:show(part), label, step_key(part), "Before Robin finds it", :look)
}

// A button that opens a list of parts. `verb` is the word on the button beside each part.
pub table Picker | label: Str           | hint: Str               | sign: Sign | verb: Str {
  take_off       | "Take something off" | "If you have doubts"    | :undo      | "Remove"
  tape           | "Tape something"     | "While Robin can't see" | :tape      | "Tape"
}

pub fn Picker.is_offered(self, evening: Evening) -> Bool {
  match self {
    :take_off => evening.wardrobe.has(:base)
    :tape => not evening.suspects().is_empty()
  }
}

pub fn Picker.move_on(self, part: Part) -> Move {
  match self {
    :take_off => :work(:take_off(part))
    :tape => :work(:tape(part))
  }
}

pub fn Picker.label_for(self, part: Part) -> Text { "{@verb} the {part.label}" }
