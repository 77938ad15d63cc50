// A dialog for taking off any part, such as one that you suspect is wrong before it has snagged.
import ../rules/evening { Evening }
import ../rules/parts { Part }
import ../rules/wardrobe { Wardrobe }
import ./part_picker { PartPicker, Row }

pub view Dismantle(evening: Evening, on.close) {
  <PartPicker
    evening={evening}
    picker={:take_off}
    advice="A part comes off only after everything that holds it in."
    rows={rows(evening.wardrobe)}
    on.close={on.close()}
  />
}

fn rows(wardrobe: Wardrobe) -> List<Row> {
  Part.all.filter(part => wardrobe.has(part)).reversed().map(part => Row {
    part,
    note: note(part, wardrobe.holding_in(part)),
    can_choose: wardrobe.can_take_off(part),
  })
}

fn note(part: Part, holders: [Part]) -> Text {
  match holders {
    [] => if part.is_heavy { "Free, but it takes two" } else { "Free" }
    [only] => "Held in by the {only.label}"
    [first, second] => "Held in by the {first.label} and the {second.label}"
    else => "Held in by the {holders[0].label} and {holders.size - 1} other parts"
  }
}
