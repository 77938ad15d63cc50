// Everything that can be done without words, other than following the booklet.
import icons { Icon }
import ../drawing/scene { icon_for }
import ../drawing/staging { Sign }
import ../game
import ../rules/clock { gesture_minutes }
import ../rules/evening { Evening }
import ../rules/parts { Part }
import ../rules/wardrobe { Wardrobe }
import ../offers { offers }
import ./dismantle { Dismantle }
import ./part_picker { PartPicker, Row }

const longest_short_hint = 40

pub view Gestures(evening: Evening) {
  var is_dismantling = false

  <div class="gestures" role="group" aria-label="Other moves" tabindex="-1">
    for offer in offers(evening) {
      <Gesture
        label={offer.label}
        hint={offer.hint}
        sign={offer.sign}
        on.click={game.play_plan(offer.plan)}
      />
    }
    if evening.wardrobe.has(:base) {
      <Gesture
        label="Take something off"
        hint="If you have doubts"
        sign={:undo}
        on.click={@is_dismantling = true}
      />
    }
    if not evening.suspects().is_empty() { <TapeSomething evening={evening}/> }
  </div>
  if @is_dismantling {
    <Dismantle evening={evening} on.close={@is_dismantling = false}/>
  }
}

// The dialog goes with its button, so it closes if another tab plays on until Robin is back.
view TapeSomething(evening: Evening) {
  var is_choosing = false

  <Gesture
    label="Tape something"
    hint="While Robin can't see"
    sign={:tape}
    on.click={@is_choosing = true}
  />
  if @is_choosing {
    <PartPicker
      evening={evening}
      title="Tape something"
      advice="A wrong part is taped in secret, and a right one is left alone. Either takes {gesture_minutes} minutes."
      verb="Tape"
      rows={evening.suspects().map(part => suspect_row(part, evening.wardrobe))}
      on.close={@is_choosing = false}
    />
  }
}

fn suspect_row(part: Part, wardrobe: Wardrobe) -> Row {
  note = if wardrobe.fitting(part)?.by == :you { "Your own work" } else { "Robin's work" }
  Row { part, note, move: :work(:tape(part)) }
}

view Gesture(label: Str, hint: Str, sign: Sign, ...button) {
  <button
    ...
    class="outlined gesture"
    class.wordy={hint.size > longest_short_hint}
    aria-label={label}
    aria-description={hint}
  >
    <Icon name={icon_for(sign)}/>
    <span><b>{label}</b><small>{hint}</small></span>
  </button>
}
