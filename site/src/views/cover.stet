// The first screen, which is the cover of the booklet.
import icons { Icon }
import ../drawing/cover_art { CoverArt }
import ../game
import ../rules/endings { Ending }
import ../rules/mood { Quarrel }
import ../rules/script { BookletNumber }
import ../verdicts { short_summary }
import ./lessons { Lessons }

table chill(quarrel: Quarrel) -> Str {
  :dishwasher => "Chilly"
  :christmas  => "Frosty"
  :moving     => "Glacial"
}

pub view Cover() {
  var quarrel = Quarrel.dishwasher
  var booklet: BookletNumber? = BookletNumber.of(1 + Random.below(9999))

  <div class="cover">
    if game.is_save_refused {
      <p class="sheet refusal" role="alert">
        "Your saved evening can't be shown. It was changed or made under other rules."
      </p>
    }
    <section class="sheet front">
      <form on.submit={game.begin(@quarrel, @booklet else return)}>
        <h1>"Some Assembly Required"</h1>
        <p>
          "You and Robin aren't speaking. There's a wardrobe in a box, one Allen key, and four hours until midnight."
        </p>
        <fieldset>
          <legend>"What was the argument about?"</legend>
          <div class="quarrels">
            for choice in Quarrel.all {
              <button
                type="button"
                class="outlined"
                aria-label={choice.label}
                aria-description={chill(choice)}
                aria-pressed={@quarrel == choice}
                on.click={@quarrel = choice}
              >
                <b>{choice.label}</b><small>{chill(choice)}</small>
              </button>
            }
          </div>
        </fieldset>
        <div class="start">
          <button class="primary" disabled={@booklet is none}>"Open the box"</button>
          <label>"Booklet no." <input inputmode="numeric" value={edit @booklet}/></label>
        </div>
        if @booklet is none {
          <p class="danger" role="alert">"Choose a booklet from 1 to 999999."</p>
        }
      </form>
      <CoverArt/>
    </section>
    <Lessons/>
    <Range/>
  </div>
}

// The endings, as a catalog. Those that haven't been reached keep their names to themselves, and
// one that has a manual is a link to it.
view Range() {
  <section class="range">
    <h2>"The range " <small>"{game.endings_found.size} of {Ending.all.size} built"</small></h2>
    <ul>
      for ending in Ending.all {
        is_found = game.endings_found.has(ending)
        <li class.found={is_found}>
          <b>
            if game.kept_manuals.get(ending) is some(manual) {
              <a href="?evening={manual}" aria-description="Open its manual">
                {ending.title}<Icon name={icons.book_open}/>
              </a>
            } else if is_found {
              {ending.title}
            } else {
              "?"
            }
          </b>
          <small>{short_summary(ending)}</small>
        </li>
      }
    </ul>
  </section>
}
