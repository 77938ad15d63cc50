// Everything that can be done without words, other than following the booklet.
import icons { Icon }
import ../drawing/scene { icon_for }
import ../drawing/staging { Sign }
import ../game
import ../rules/evening { Evening }
import ../offers { offers }
import ./dismantle { Dismantle }

pub view Gestures(evening: Evening) {
  var is_dismantling = false
  live can_dismantle = evening.wardrobe.has(:base) and evening.situation.snag is none

  <div class="gestures" role="group" aria-label="Other moves" tabindex="-1">
    for offer in offers(evening) {
      <Gesture
        label={offer.label}
        hint={offer.hint}
        sign={offer.sign}
        on.click={game.play(offer.move)}
      />
    }
    if @can_dismantle {
      <Gesture
        label="Take something off"
        hint="If you have doubts"
        sign={:undo}
        on.click={@is_dismantling = true}
      />
    }
  </div>
  if @is_dismantling {
    <Dismantle evening={evening} on.close={@is_dismantling = false}/>
  }
}

view Gesture(label: Str, hint: Str, sign: Sign, ...button) {
  <button ... class="outlined gesture" aria-label={label} aria-description={hint}>
    <Icon name={icon_for(sign)}/>
    <span><b>{label}</b><small>{hint}</small></span>
  </button>
}
