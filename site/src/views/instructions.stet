// The booklet, open at the next step, with the ways to carry that step out.
import ../drawing/diagram { Diagram }
import ../drawing/plate { Plate }
import ../game
import ../offers { Offer, fit_only_way, fit_way, point_at }
import ../rules/booklet { Choice }
import ../rules/evening { Evening }
import ../rules/partner { is_fitting }
import ../rules/parts { Part }

pub view Instructions(evening: Evening, part: Part) {
  live page = evening.booklet.page(part)
  live shortfall = part.screws - evening.wardrobe.in_dish

  <section class="sheet instructions" aria-label="The booklet">
    <h2 class="step">
      <span class="step-number">{part.step()}</span>
      <span>"The {part.label}" <small>{advice(evening, part)}</small></span>
    </h2>
    <Diagram part={part} page={@page} is_torn={evening.is_torn(part)}/>
    if @shortfall > 0 {
      <p class="shortfall">"The dish is {@shortfall.with_noun("screw", "screws")} short."</p>
    }
    if evening.is_in_doubt(part) {
      <div class="ways">
        for choice in Choice.all { <Way evening={evening} part={part} choice={choice}/> }
      </div>
    } else {
      <OfferButton
        evening={evening}
        offer={fit_only_way(part)}
        class="only-way {fit_style(evening)}"
      />
    }
  </section>
}

// The buttons that fit a part stand back on Robin's turn, when pressing one is pushing in.
fn fit_style(evening: Evening) -> Literal {
  if is_fitting(evening.partners_intent()) { "outlined" } else { "primary" }
}

fn advice(evening: Evening, part: Part) -> Str {
  if is_fitting(evening.partners_intent()) {
    return if evening.is_in_doubt(part) {
      "It's Robin's turn. Has Robin read it right?"
    } else {
      "It's Robin's turn."
    }
  }

  if not part.is_reversible() { return "This only goes one way." }
  if not evening.is_in_doubt(part) { return "You both know how this goes now." }
  if evening.is_torn(part) { return "This page got torn. Robin has the rest." }
  "Turn the diagram in your head. Is it A or B?"
}

view Way(evening: Evening, part: Part, choice: Choice) {
  live page = evening.booklet.page(part)
  live side = if choice == :a { 9 } else { 3 }

  <div class="way">
    <svg
      class="drawing"
      viewBox="-40 -52 80 104"
      role="img"
      aria-label="Way {choice.letter}: notch at 12 o'clock, large hole at {@side}."
    >
      <Plate part={part} choice={choice}/>
    </svg>
    <OfferButton evening={evening} offer={fit_way(part, @page, choice)} class={fit_style(evening)}/>
    <OfferButton evening={evening} offer={point_at(@page, choice)} class="outlined"/>
  </div>
}

view OfferButton(evening: Evening, offer: Offer, ...button) {
  <button ... disabled={not offer.plan.is_allowed(evening)} on.click={game.play_plan(offer.plan)}>
    {offer.label}
  </button>
}
