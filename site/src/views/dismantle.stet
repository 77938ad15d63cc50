// A dialog for taking off any part, such as one that you suspect is wrong before it has snagged.
import widgets/dialog
import ../drawing/furniture { Furniture }
import ../game
import ../rules/evening { Evening }
import ../rules/parts { Part }

pub view Dismantle(evening: Evening, on.close) {
  var pointed_at: Part? = none
  live wardrobe = evening.wardrobe

  fn take_off(part: Part) {
    game.play(:work(:take_off(part)))
    on.close()
  }

  <dialog.Dialog class="dismantle" aria-label="Take something off" on.close={on.close()}>
    <h2>"Take something off"</h2>
    <p class="muted">"A part comes off only after everything that holds it in."</p>
    <div class="choices">
      <svg class="drawing" viewBox="-30 -300 250 315" aria-hidden="true">
        <Furniture wardrobe={@wardrobe} highlight={@pointed_at}/>
      </svg>
      <ul>
        for part in Part.all.filter(it => @wardrobe.has(it)).reversed() {
          // A row with no button takes the focus itself, so that Tab can shade its part too.
          is_free = @wardrobe.can_take_off(part)
          <li
            tabindex={if is_free { none } else { "0" }}
            on.pointerenter={@pointed_at = part}
            on.focusin={@pointed_at = part}
          >
            <div>
              <b>"The {part.label}"</b><small>{note(part, @wardrobe.holding_in(part))}</small>
            </div>
            if is_free {
              <button
                class="outlined small"
                aria-label="Remove the {part.label}"
                on.click={take_off(part)}
              >
                "Remove"
              </button>
            }
          </li>
        }
      </ul>
    </div>
    <footer><button class="outlined" on.click={on.close()}>"Leave it"</button></footer>
  </dialog.Dialog>
}

fn note(part: Part, holders: [Part]) -> Text {
  match holders {
    [] => if part.is_heavy { "Free, but it takes two" } else { "Free" }
    [only] => "Held in by the {only.label}"
    [first, second] => "Held in by the {first.label} and the {second.label}"
    else => "Held in by the {holders[0].label} and {holders.size - 1} other parts"
  }
}
