// The booklet, open at the next step, with the ways to carry that step out.
import ../drawing/diagram { Diagram }
import ../drawing/plate { Plate }
import ../game
import ../rules/evening { Evening }
import ../rules/booklet { Choice }
import ../rules/moves { Move }
import ../rules/parts { Part }

pub view Instructions(evening: Evening, part: Part) {
  live page = evening.booklet.page(part)
  live shortfall = part.screws - evening.wardrobe.in_dish

  <section class="sheet instructions" aria-label="The booklet">
    <h2 class="step">
      <span class="step-number">{part.step()}</span>
      <span>"The {part.label}" <small>{advice(evening, part)}</small></span>
    </h2>
    <Diagram part={part} page={@page} is_torn={evening.is_torn(part)}/>
    if @shortfall > 0 {
      <p class="shortfall">"The dish is {@shortfall.with_noun("screw", "screws")} short."</p>
    }
    if evening.is_in_doubt(part) {
      <div class="ways">
        for choice in Choice.all { <Way evening={evening} part={part} choice={choice}/> }
      </div>
    } else {
      fit = Move.work(:fit(part, :as_printed))
      <button class="primary only-way" disabled={not evening.allows(fit)} on.click={game.play(fit)}>
        "Fit the {part.label}"
      </button>
    }
  </section>
}

fn advice(evening: Evening, part: Part) -> Str {
  if not part.is_reversible() { return "This only goes one way." }
  if not evening.is_in_doubt(part) { return "You both know how this goes now." }
  if evening.is_torn(part) { return "This page got torn. Robin has the rest." }
  "Turn the diagram in your head. Is it A or B?"
}

view Way(evening: Evening, part: Part, choice: Choice) {
  live way = evening.booklet.page(part).way_of(choice)
  live fit = Move.work(:fit(part, @way))
  live side = if choice == :a { 9 } else { 3 }

  <div class="way">
    <svg
      class="drawing"
      viewBox="-40 -52 80 104"
      role="img"
      aria-label="Way {choice.letter}: notch at 12 o'clock, large hole at {@side}."
    >
      <Plate part={part} choice={choice}/>
    </svg>
    <button class="primary" disabled={not evening.allows(@fit)} on.click={game.play(@fit)}>
      "Fit way {choice.letter}"
    </button>
    <button
      class="outlined"
      disabled={not evening.allows(:point(@way))}
      on.click={game.play(:point(@way))}
    >
      "Point at {choice.letter}"
    </button>
  </div>
}
