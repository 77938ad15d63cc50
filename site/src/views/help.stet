// How to play, for someone who's in the middle of an evening.
import widgets/dialog
import widgets/shortcuts
import ../offers { commands }
import ../rules/evening { Evening }
import ./lessons { Lessons }

pub view Help(evening: Evening, on.close) {
  <dialog.Dialog class="help" aria-label="How to play" on.close={on.close()}>
    <h2 tabindex="-1" autofocus>"How to play"</h2>
    <Lessons/>
    <div class="more">
      <ul>
        <li>"The bubble over Robin's head shows what Robin is about to do."</li>
        <li>
          "Pointing at the diagram on Robin's turn is a correction. On your own turn it only asks what Robin thinks."
        </li>
        <li>
          "Fitting a part takes 10 minutes, a heavy part or tea takes 15, and anything else takes 5."
        </li>
        <li>
          "When several parts have to come off, “Keep holding” (K) holds it steady turn after turn, until the wrong one is off or Robin stops."
        </li>
        <li>"Finish with 8 warmth or more, and you've made up."</li>
      </ul>
      <div class="about-secrets">
        <h3>"Secrets"</h3>
        <ul>
          <li>
            "Tape that you put on while Robin is out is a secret. You can tape a snag then, or any part that you suspect."
          </li>
          <li>
            "Robin finds it on coming back if Robin had seen that snag, by fitting or taking off a part that goes straight onto it, or by seeing it come off."
          </li>
          <li>
            "Or you can show it first. That hurts less if Robin blames you, and helps if Robin blames the booklet. If Robin takes the blame, it's better found than shown."
          </li>
        </ul>
      </div>
      <div><h3>"Keys for this turn"</h3><shortcuts.Sheet commands={commands(evening)}/></div>
    </div>
    <footer><button class="primary" on.click={on.close()}>"Back to it"</button></footer>
  </dialog.Dialog>
}
