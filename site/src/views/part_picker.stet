// A dialog for choosing a part to work on, beside a drawing that shades the one being pointed at.
import widgets/dialog
import ../drawing/furniture { Furniture }
import ../game
import ../rules/evening { Evening }
import ../rules/moves { Move }
import ../rules/parts { Part }

// A part that can't be chosen has no move.
pub data Row { key part: Part, note: Text, move: Move? }

// `verb` is the word on each row's button.
pub view PartPicker(evening: Evening, title: Str, advice: Str, verb: Str, rows: [Row], on.close) {
  var pointed_at: Part? = none

  fn choose(move: Move) {
    game.play(move)
    on.close()
  }

  <dialog.Dialog class="part-picker" aria-label={title} on.close={on.close()}>
    <h2>{title}</h2>
    <p class="muted">{advice}</p>
    <div class="choices">
      <svg class="drawing" viewBox="-30 -300 250 320" aria-hidden="true">
        <Furniture
          wardrobe={evening.wardrobe}
          secrets={evening.situation.secrets}
          highlight={@pointed_at}
        />
      </svg>
      <ul>
        for row in rows {
          // A row with no button takes the focus itself, so that Tab can shade its part too.
          <li
            tabindex={if row.move is none { "0" } else { none }}
            on.pointerenter={@pointed_at = row.part}
            on.focusin={@pointed_at = row.part}
          >
            <div><b>"The {row.part.label}"</b><small>{row.note}</small></div>
            if row.move is some(move) {
              <button
                class="outlined small"
                aria-label="{verb} the {row.part.label}"
                on.click={choose(move)}
              >
                {verb}
              </button>
            }
          </li>
        }
      </ul>
    </div>
    <footer><button class="outlined" on.click={on.close()}>"Leave it"</button></footer>
  </dialog.Dialog>
}
