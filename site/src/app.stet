import ./game
import ./views/stage { Stage }

view Page() {
  live next = game.evening.wardrobe.next_part()

  <main class="flow">
    <Stage/>
    <button on.click={game.play(:work(:fit(@next else return, :as_printed)))}>"Fit it"</button>
    <button on.click={game.play(:hold)}>"Hold it steady"</button>
  </main>
}
