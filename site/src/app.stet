import ./drawing/furniture { Furniture }
import ./game

view Page() {
  live next = game.evening.wardrobe.next_part()

  <main class="flow">
    <svg class="drawing stage" viewBox="-285 -395 720 440" role="img" aria-label="The wardrobe">
      <Furniture
        wardrobe={game.evening.wardrobe}
        ghost={@next}
        culprit={game.evening.situation.snag?.culprit}
      />
    </svg>
    <button on.click={game.play(:work(:fit(@next else return, :as_printed)))}>"Fit it"</button>
    <button on.click={game.play(:hold)}>"Hold it steady"</button>
  </main>
}
