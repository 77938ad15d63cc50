// Everything that can be done without words, other than following the booklet.
import icons { Icon }
import ../drawing/scene { icon_for }
import ../drawing/staging { Sign }
import ../game
import ../offers { Picker, gestures }
import ../rules/clock { gesture_minutes }
import ../rules/evening { Evening }
import ../rules/parts { Part }
import ../rules/wardrobe { Wardrobe }
import ./dismantle { Dismantle }
import ./part_picker { PartPicker, Row }

pub view Gestures(evening: Evening) {
  var is_dismantling = false

  <div class="gestures" role="group" aria-label="Other moves" tabindex="-1">
    for gesture in gestures(evening) key gesture.offer.plan {
      <GestureButton
        label={gesture.offer.label}
        hint={gesture.hint}
        sign={gesture.sign}
        has_warning={gesture.has_warning}
        on.click={game.play_plan(gesture.offer.plan)}
      />
    }
    if Picker.take_off.is_offered(evening) {
      <PickerButton picker={:take_off} on.open={@is_dismantling = true}/>
    }
    if Picker.tape.is_offered(evening) { <TapeSomething evening={evening}/> }
  </div>
  if @is_dismantling {
    <Dismantle evening={evening} on.close={@is_dismantling = false}/>
  }
}

// The dialog goes with its button, so it closes if another tab plays on until Robin is back.
view TapeSomething(evening: Evening) {
  var is_choosing = false

  <PickerButton picker={:tape} on.open={@is_choosing = true}/>
  if @is_choosing {
    <PartPicker
      evening={evening}
      picker={:tape}
      advice="A wrong part is taped in secret, and a right one is left alone. Either takes {gesture_minutes} minutes."
      rows={evening.suspects().map(part => suspect_row(part, evening.wardrobe))}
      on.close={@is_choosing = false}
    />
  }
}

fn suspect_row(part: Part, wardrobe: Wardrobe) -> Row {
  note = if wardrobe.fitting(part)?.by == :you { "Your own work" } else { "Robin's work" }
  Row { part, note }
}

view PickerButton(picker: Picker, on.open) {
  <GestureButton label={picker.label} hint={picker.hint} sign={picker.sign} on.click={on.open()}/>
}

view GestureButton(label: Str, hint: Str, sign: Sign, has_warning: Bool = false, ...button) {
  <button
    ...
    class="outlined gesture"
    class.wordy={has_warning}
    aria-label={label}
    aria-description={hint}
  >
    <Icon name={icon_for(sign)}/>
    <span><b>{label}</b><small>{hint}</small></span>
  </button>
}
