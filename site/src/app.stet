import ./drawing/scene { Scene }
import ./drawing/staging { tableau_now }
import ./game

view Page() {
  live next = game.evening.wardrobe.next_part()

  <main class="flow">
    <svg class="drawing stage" viewBox="0 0 720 440" role="img" aria-label="The wardrobe">
      <Scene tableau={tableau_now(game.evening)}/>
    </svg>
    <button on.click={game.play(:work(:fit(@next else return, :as_printed)))}>"Fit it"</button>
    <button on.click={game.play(:hold)}>"Hold it steady"</button>
  </main>
}
