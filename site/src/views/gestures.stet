// Everything that can be done without words, other than following the booklet.
import icons { Icon }
import ../drawing/scene { icon_for }
import ../game
import ../offers { offers }

pub view Gestures() {
  <div class="gestures" role="group" aria-label="Other moves" tabindex="-1">
    for offer in offers(game.evening) {
      <button
        class="outlined gesture"
        aria-label={offer.label}
        aria-description={offer.hint}
        on.click={game.play(offer.move)}
      >
        <Icon name={icon_for(offer.sign)}/>
        <span><b>{offer.label}</b><small>{offer.hint}</small></span>
      </button>
    }
  </div>
}
