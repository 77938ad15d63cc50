// A page of the wordless booklet: where the part goes, which way round, and what it takes.
import ../rules/booklet { Page }
import ../rules/parts { Part }
import ../rules/wardrobe { Wardrobe }
import ./figure { Figure }
import ./furniture { Furniture }
import ./geometry { landmark }
import ./plate { Plate }
import ./room { Screw }

pub view Diagram(part: Part, page: Page, is_torn: Bool) {
  (x, y) = landmark(part)

  <svg
    class="drawing diagram"
    viewBox="0 0 400 180"
    role="img"
    aria-label={describe(part, page, is_torn)}
  >
    <g class="printed" transform="translate(14 170) scale(0.55)">
      <Furniture wardrobe={as_printed_up_to(part)} highlight={part}/>
    </g>
    if part.is_reversible() {
      <path class="leader" d="M{14 + x * 11 / 20},{170 + y * 11 / 20} L232,90"/>
      <circle class="lens" cx="232" cy="90" r="80"/>
      <g class="detail" transform="translate(232 90) rotate({page.degrees}) scale(1.15)">
        <Plate part={part} choice={page.printed} is_torn={is_torn}/>
      </g>
    } else {
      <path class="arrow" d="M250,76 H190 V58 L150,90 190,122 V104 H250Z"/>
    }
    <g transform="translate(340 36) scale(1.9)"><Screw/></g>
    <text class="count" x="356" y="46">"{part.screws}×"</text>
    <g class="printed" transform="translate(346 168) scale(0.36)">
      <Figure person={:you} pose={:standing} face={:happy}/>
      if part.is_heavy {
        <g transform="translate(88 0) scale(-1 1)">
          <Figure person={:partner} pose={:standing} face={:happy}/>
        </g>
      }
    </g>
  </svg>
}

// The wardrobe as the booklet imagines it, at the end of this part's step.
pub fn as_printed_up_to(last: Part) -> Wardrobe {
  var wardrobe = Wardrobe()
  for part in Part.all[..last.step()] { _ = wardrobe.fit(part, :as_printed, :you) }
  wardrobe
}

// The same puzzle in words, for someone who can't see the drawing.
fn describe(part: Part, page: Page, is_torn: Bool) -> Text {
  needs = "The {part.label} takes {part.screws} screws and {if part.is_heavy { "two people" } else { "one person" }}."
  if not part.is_reversible() { return needs }

  notch = "Its notch points to {hour_at(page.degrees)} o'clock"
  if is_torn { return "{needs} {notch}, and the rest is torn off." }
  hole = hour_at(page.degrees + if page.printed == :a { 270 } else { 90 })
  "{needs} {notch}, and its large hole is at {hole} o'clock."
}

fn hour_at(degrees: Int) -> Int { ((degrees + 15) / 30 + 11) % 12 + 1 }

expect [0, 40, 110, 350, 450].map(hour_at) == [12, 1, 4, 12, 3]
