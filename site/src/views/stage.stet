// The room, with a caption for the last turn, or for all those that "Keep holding" just played.
import ../drawing/room { Clutter, Room }
import ../drawing/scene { Scene }
import ../drawing/staging { tableau_now, tableau_of }
import ../game
import ../rules/evening { Evening }
import ../rules/moves { Frame }
import ../words { caption, feeling_words, forecast, held_caption }

pub view Stage(evening: Evening) {
  live last = evening.frames.last()
  live tableau = if game.is_acting and @last is some(frame) {
    tableau_of(frame, evening.booklet)
  } else {
    tableau_now(evening)
  }

  <figure class="sheet room-sheet">
    <svg
      class="drawing stage"
      viewBox="0 0 720 440"
      role="img"
      aria-label="The room. {forecast(evening)}"
    >
      <Room minute={evening.minute}/>
      <Clutter
        wardrobe={evening.wardrobe}
        cups={evening.cups_you_made() + evening.cups_they_made()}
      />
      <Scene tableau={@tableau}/>
    </svg>
    <figcaption role="status">
      if not game.just_held.is_empty() {
        <Caption words={held_caption(game.just_held)} turns={game.just_held}/>
      } else if @last is some(frame) {
        <Caption words={caption(frame, evening.booklet)} turns={[frame]}/>
      } else {
        <p class="caption">"You're in blue. Robin is in yellow. Nobody has spoken since dinner."</p>
      }
    </figcaption>
  </figure>
}

view Caption(words: Str, turns: [Frame]) {
  <p class="caption">{words}</p>
  <ul class="feelings">
    for i, felt in turns.flat_map(turn => turn.feelings) key i { <li>{feeling_words(felt)}</li> }
  </ul>
}
