// A dialog for choosing a part to work on, beside a drawing that shades the one being pointed at.
import widgets/dialog
import ../drawing/furniture { Furniture }
import ../game
import ../offers { Picker }
import ../rules/evening { Evening }
import ../rules/parts { Part }

pub data Row { key part: Part, note: Text, can_choose: Bool = true }

pub view PartPicker(evening: Evening, picker: Picker, advice: Str, rows: [Row], on.close) {
  var pointed_at: Part? = none

  fn choose(part: Part) {
    game.play(picker.move_on(part))
    on.close()
  }

  <dialog.Dialog class="part-picker" aria-label={picker.label} on.close={on.close()}>
    <h2>{picker.label}</h2>
    <p class="muted">{advice}</p>
    <div class="choices">
      <svg class="drawing" viewBox="-30 -300 250 320" aria-hidden="true">
        <Furniture
          wardrobe={evening.wardrobe}
          secrets={evening.situation.secrets}
          highlight={@pointed_at}
        />
      </svg>
      <ul>
        for row in rows {
          // A row with no button takes the focus itself, so that Tab can shade its part too.
          <li
            tabindex={if row.can_choose { none } else { "0" }}
            on.pointerenter={@pointed_at = row.part}
            on.focusin={@pointed_at = row.part}
          >
            <div><b>"The {row.part.label}"</b><small>{row.note}</small></div>
            if row.can_choose {
              <button
                class="outlined small"
                aria-label={picker.label_for(row.part)}
                on.click={choose(row.part)}
              >
                {picker.verb}
              </button>
            }
          </li>
        }
      </ul>
    </div>
    <footer><button class="outlined" on.click={on.close()}>"Leave it"</button></footer>
  </dialog.Dialog>
}
