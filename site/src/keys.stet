// The keyboard's way to make each move that has a button.
import widgets/shortcuts { Command }
import ./offers { offers }
import ./rules/evening { Evening }
import ./rules/holding { Plan }
import ./rules/parts { Part }

pub fn commands(evening: Evening) -> List<Command<Plan>> {
  next = evening.wardrobe.next_part() else return []
  others = offers(evening)
    .map(offer => Command { id: offer.plan, label: offer.label, keys: key_for(offer.plan) })
  (fitting(evening, next) + others + evening.suspects().map(taping)).filter(
    command => command.id.is_allowed(evening)
  )
}

fn taping(part: Part) -> Command<Plan> {
  Command { id: :once(:work(:tape(part))), label: "Tape the {part.label}", keys: step_key(part) }
}

// Only the first seven parts can be taped, so the number of a part's step is one key.
fn step_key(part: Part) -> shortcuts.Keys { "{part.step()}" }

fn fitting(evening: Evening, part: Part) -> List<Command<Plan>> {
  if not evening.is_in_doubt(part) {
    return [
      Command {
        id: :once(:work(:fit(part, :as_printed))),
        label: "Fit the {part.label}",
        keys: "f",
      },
    ]
  }

  page = evening.booklet.page(part)
  (a, b) = (page.way_of(:a), page.way_of(:b))
  [
    Command { id: :once(:work(:fit(part, a))), label: "Fit way A", keys: "a" },
    Command { id: :once(:work(:fit(part, b))), label: "Fit way B", keys: "b" },
    Command { id: :once(:point(a)), label: "Point at A", keys: "shift+a" },
    Command { id: :once(:point(b)), label: "Point at B", keys: "shift+b" },
  ]
}

fn key_for(plan: Plan) -> shortcuts.Keys {
  :once(move) = plan else return "k"
  match move {
    :hold => "h"
    :make_tea => "t"
    :offer_mug => "m"
    :own_up => "o"
    :accuse | :ask_for_page => "p"
    :work(:take_off(_)) => "u"
    :work(:tape(_)) => "w"
    :work(:search) => "s"
    :show(part) => step_key(part)
    else => ""
  }
}
