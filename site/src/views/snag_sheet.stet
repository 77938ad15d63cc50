// Takes the booklet's place while a mistake is in the way.
import ../drawing/picture { Picture }
import ../rules/evening { Evening }
import ../rules/blame { Blame }
import ../rules/situation { Snag }
import ../words { blame_words }

pub view SnagSheet(evening: Evening, snag: Snag) {
  live in_the_way = evening.wardrobe.holding_in(snag.culprit) + [snag.culprit]

  <section class="sheet snag" aria-label="A mistake">
    <h2 class="step">
      <span class="step-number" aria-hidden="true">"!"</span>
      <span>
        "The {snag.culprit.label} is the wrong way round"
        <small>"The {snag.blocked.label} can't go on until it's put right or worked around."</small>
      </span>
    </h2>
    if snag.is_noticed {
      <Memory evening={evening} blame={evening.blame(snag.culprit)}/>
    } else {
      <p class="verdict">"Robin hasn't seen this yet."</p>
    }
    if snag.owner is some(owner) {
      <p class="owner">
        if owner == :you { "You've owned it." } else { "Robin has owned it." }
      </p>
    }
    <div class="undoing">
      <p>"To put it right, these come off in turn:"</p>
      <ol>
        for part in @in_the_way {
          is_yours = evening.wardrobe.fitting(part)?.by == :you
          <li class.yours={is_yours}>
            if is_yours { "your " } else { "Robin's " }{part.label}
          </li>
        }
      </ol>
    </div>
  </section>
}

view Memory(evening: Evening, blame: Blame) {
  <div class="memory">
    if blame is :you(at) | :themselves(at) and evening.frames.get(at) is some(frame) {
      <div class="evidence"><Picture frame={frame} booklet={evening.booklet}/></div>
    }
    <p class="verdict">{blame_words(blame, evening.frames)}</p>
  </div>
}
