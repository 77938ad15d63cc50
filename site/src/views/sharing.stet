// A finished evening can be sent as a link. Opening one leaves your own evening as it was.
import browser
import icons { Icon }
import router
import ../rules/played { Played, read_played }
import ./finale { Finale }

pub view ShareButton(played: Played) {
  var label = "Copy a link"

  // If the browser won't copy it, the link is opened, so that it can be copied from the address
  // bar.
  action copy_link() {
    skip if running

    text = played.text()
    if await Clipboard.write("{window.location.origin}{window.location.pathname}?evening={text}") {
      @label = "Link copied"
    } else {
      router.push("?evening={text}")
    }
  }

  <button class="outlined" aria-live="polite" on.click={copy_link()}>
    <Icon name={icons.link}/>{@label}
  </button>
}

pub view SharedEvening(text: Text) {
  live sent = read_played(text)

  <header class="masthead"><h1>"Some Assembly Required"</h1></header>
  <main>
    if @sent?.evening is some(evening) and evening.is_over() {
      <Finale evening={evening}><a class="button primary" href="?">"Build your own"</a></Finale>
    } else {
      <div class="sheet stack">
        <p>"This link is missing a few screws, so its evening can't be shown."</p>
        <p>"It was changed or made under other rules."</p>
        <p><a href="?">"Build your own"</a></p>
      </div>
    }
  </main>
}
