// The end of the evening: the wardrobe that it produced, and the manual of how.
import icons { Icon }
import ../drawing/portrait { Portrait }
import ../rules/evening { Evening }
import ../rules/clock { clock_text }
import ../rules/endings { Ending, ending_of, first_words }
import ../rules/inquest { mistakes_in }
import ../rules/parts { Part }
import ../verdicts { mistake_story, summary }
import ./manual { Manual }
import ./tally { Tally }

// `children` are the buttons for what to do next.
pub view Finale(evening: Evening, children: view()) {
  var is_open = false
  live ending = ending_of(evening)
  live wardrobe = evening.wardrobe

  <article class="sheet finale">
    <div class="product">
      <Portrait
        wardrobe={@wardrobe}
        secrets={evening.situation.secrets}
        peace={@ending.peace}
        is_open={@is_open}
        aria-label={summary(@ending)}
      />
      <Tally wardrobe={@wardrobe}/>
    </div>
    <div class="label">
      <h2 tabindex="-1" autofocus lang="sv">{@ending.title}</h2>
      <p class="meaning">"Swedish for “{@ending.meaning}”. {summary(@ending)}"</p>
      <blockquote>
        <small>"The first words of the evening, at {clock_text(evening.minute)}"</small>
        {first_words(@ending)}
      </blockquote>
      <Figures evening={evening}/>
      <div class="row buttons">
        children()
        if @wardrobe.has(:left_door) {
          <button class="outlined" on.click={@is_open = not @is_open}>
            if @is_open { "Close the doors" } else { "Open the doors" }
          </button>
        }
        <button class="outlined" on.click={Window.print()}>
          <Icon name={icons.printer}/>"Print"
        </button>
      </div>
    </div>
    <Inquest evening={evening}/>
  </article>
  <Manual evening={evening} title="How to build {@ending.title}"/>
}

view Figures(evening: Evening) {
  live frames = evening.frames

  <dl class="figures">
    <div>
      <dt>"Parts on"</dt>
      <dd>"{Part.all.count(part => evening.wardrobe.has(part))}/{Part.all.size}"</dd>
    </div>
    <div><dt>"Undone"</dt><dd>{@frames.count(frame => frame.outcome is :took_off(_, _))}</dd></div>
    <div>
      <dt>"Teas"</dt><dd>{evening.cups_you_made() + evening.cups_they_made()}</dd>
    </div>
    <div><dt>"Warmth"</dt><dd>{evening.situation.mood.warmth}</dd></div>
  </dl>
}

view Inquest(evening: Evening) {
  live mistakes = mistakes_in(evening.frames)

  <section class="inquest">
    <h3>"What really happened"</h3>
    if @mistakes.is_empty() { <p>"Nothing went on the wrong way round."</p> }
    <ul>
      for mistake in @mistakes {
        <li class="by-{mistake.by.name}">
          <b>"Picture {mistake.made_at + 1}. "</b>{mistake_story(mistake)}
        </li>
      }
    </ul>
  </section>
}
