// The moves that get a button of their own, apart from those on the booklet's page.
import ./drawing/staging { Sign }
import ./rules/clock { tea_minutes }
import ./rules/evening { Evening }
import ./rules/holding { Plan, part_to_free, turns_held }
import ./rules/mood { warmth_to_make_tea, warmth_to_share }
import ./rules/moves { Move }
import ./rules/partner { SnagOutlook }
import ./rules/reactions { on_tea }
import ./words { holding_hint }

pub data Offer { key plan: Plan, label: Text, hint: Text, sign: Sign }

fn offer(move: Move, label: Str, hint: Str, sign: Sign) -> Offer {
  Offer { plan: :once(move), label, hint, sign }
}

pub fn offers(evening: Evening) -> List<Offer> {
  var all: List<Offer> = [holding(evening)]
  if keep_holding(evening) is some(run) { all.push(run) }
  all.push(tea(evening))
  if evening.snag_outlook() is some(snag) { all.append(remedies(evening, snag)) }
  all.extend([
    offer(:ask_for_page, "Point at the tear", "Robin shares at {warmth_to_share} warmth", :page),
    offer(:offer_mug, "Hold out your mug", "Robin goes, at {warmth_to_make_tea} warmth", :mug),
    offer(:work(:search), "Look under the sofa", "Get the lost screws back", :search),
  ])
  for part in evening.situation.secrets {
    all.push(offer(:show(part), "Show the taped {part.label}", "Before Robin finds it", :look))
  }

  all.filter(it => it.plan.is_allowed(evening))
}

fn holding(evening: Evening) -> Offer {
  intent = evening.partners_intent()
  if intent.is_at_work_on_wardrobe() {
    return offer(:hold, "Hold it steady", "Let Robin do it", :hand)
  }

  hint = match intent {
    :work(:search) => "Let Robin look"
    :hold => "Give Robin your turn"
    :fold_arms => "Robin may thaw"
    :look_away | :own_up => "Give Robin room"
    :glare => "Admit nothing"
    else => "Touch nothing"
  }

  offer(:hold, "Wait", hint, :hourglass)
}

fn keep_holding(evening: Evening) -> Offer? {
  hint = holding_hint(try part_to_free(evening), turns_held(evening))
  Offer { plan: :keep_holding, label: "Keep holding", hint, sign: :hand }
}

fn tea(evening: Evening) -> Offer {
  is_wanted = on_tea(evening.cups_you_made()) is not none
  hint = if is_wanted {
    "{tea_minutes} minutes out of the room"
  } else {
    "Robin has had enough tea"
  }

  offer(:make_tea, "Make tea", hint, :mug)
}

fn remedies(evening: Evening, snag: SnagOutlook) -> List<Offer> {
  first = snag.first_off
  fitter = if evening.wardrobe.fitting(first)?.by == :you { "your own" } else { "Robin's" }
  [
    offer(:own_up, "Own up", "Then take it apart together", :sorry),
    offer(:accuse, "Point at Robin", "Demand an admission", :finger),
    offer(:work(:take_off(first)), "Take off the {first.label}", "Undo {fitter} work", :undo),
    offer(:work(:tape(snag.culprit)), "Work around it", "Quick, but crooked", :tape),
  ]
}
