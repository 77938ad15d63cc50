import icons { Icon }
import router
import widgets/dialog
import widgets/shortcuts
import ./game
import ./offers { commands }
import ./rules/clock { clock_text, midnight }
import ./rules/evening { Evening }
import ./views/cover { Cover }
import ./views/finale { Finale }
import ./views/floor { Floor }
import ./views/help { Help }
import ./views/sharing { ShareButton, SharedEvening }

// Whatever a control does, it can't write over an evening that this tab hasn't shown.
claim never uses Storage.set except [game.save]

action ask_about_bed() {
  skip if running

  asked_about = copy game.script
  detail = "That ends the evening, with the wardrobe as it is."
  is_agreed = await dialog.confirm(
    "Go to bed?",
    detail: detail,
    accept: "Call it a night",
    decline: "Keep going",
  )

  // Another tab may have played on, or begun a new evening, while the question was open.
  if is_agreed and game.script == asked_about { game.play(:go_to_bed) }
}

view Page() {
  var listener = shortcuts.Listener()
  live shared = router.query("evening")

  fn press(key: KeyEvent) {
    if key.repeat or @shared is not none { return }
    evening = game.evening else return
    if @listener.press(key, commands(evening)) is some(plan) { game.play_plan(plan) }
  }

  <div class="page light" on.keydown={press(event)}>
    if @shared is some(text) {
      <SharedEvening text={text}/>
    } else if game.evening is some(evening) {
      <Playing evening={evening}/>
    } else {
      <main><Cover/></main>
    }
    <dialog.ConfirmDialog/>
  </div>
}

view Playing(evening: Evening) {
  var is_help_open = false
  live is_finale = evening.is_over() and not game.is_acting

  task start_at_top {
    restart on @is_finale

    Window.scroll_to("top")
  }

  <header class="masthead" id="top">
    <h1>"Some Assembly Required"</h1>
    if not evening.is_over() {
      <p class="time-left">
        <b>{clock_text(evening.minute)}</b>" {midnight - evening.minute} min to midnight"
      </p>
      <button class="ghost small" on.click={@is_help_open = true}>
        <Icon name={icons.circle_question_mark}/>"Help"
      </button>
      <button class="ghost small" on.click={ask_about_bed()}>
        <Icon name={icons.moon}/>"Go to bed"
      </button>
    }
  </header>
  if @is_help_open {
    <Help evening={evening} on.close={@is_help_open = false}/>
  }
  <main>
    if @is_finale {
      <Finale evening={evening}>
        <button class="primary" on.click={game.put_away()}>"Another evening"</button>
        if game.played is some(played) { <ShareButton played={played}/> }
      </Finale>
    } else {
      <Floor evening={evening}/>
    }
  </main>
}
