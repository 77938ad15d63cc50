import icons { Icon }
import widgets/dialog
import ./game
import ./rules/clock { clock_text, midnight }
import ./views/finale { Finale }
import ./views/floor { Floor }

action ask_about_bed() {
  skip if running

  detail = "That ends the evening, with the wardrobe as it is."
  if await dialog.confirm(
    "Go to bed?",
    detail: detail,
    accept: "Call it a night",
    decline: "Keep going",
  ) {
    game.play(:go_to_bed)
  }
}

view Page() {
  <div class="page light">
    <header class="masthead">
      <h1>"Some Assembly Required"</h1>
      if not game.evening.is_over() {
        <p class="time-left">
          <b>{clock_text(game.evening.minute)}</b>
          " {midnight - game.evening.minute} minutes to midnight"
        </p>
        <button class="ghost small" on.click={ask_about_bed()}>
          <Icon name={icons.moon}/>"Go to bed"
        </button>
      }
    </header>
    <main>
      if game.evening.is_over() and not game.is_acting { <Finale/> } else { <Floor/> }
    </main>
    <dialog.ConfirmDialog/>
  </div>
}
