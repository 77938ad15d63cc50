// The manual of the evening, which has a picture for each turn.
import icons { Icon }
import ../drawing/picture { Picture }
import ../rules/clock { clock_text }
import ../rules/evening { Evening }
import ../rules/moves { Frame }
import ../words { caption }

pub view Manual(evening: Evening, title: Str) {
  var has_captions = false

  <section class="manual" aria-label={title}>
    <header>
      <h2>{title}</h2>
      <label><input type="checkbox" role="switch" checked={edit @has_captions}/>"Captions"</label>
    </header>
    if evening.frames.is_empty() {
      <p class="muted">"Each move that you make is drawn here."</p>
    }
    <ol>
      for at, frame in evening.frames key at {
        <li class="sheet panel">
          <div class="heading">
            <span class="count">{at + 1}</span>
            <time>{clock_text(frame.minute)}</time>
            <Notes frame={frame} is_over={evening.is_over()}/>
          </div>
          <Picture frame={frame} booklet={evening.booklet}/>
          if @has_captions {
            <p aria-hidden="true">{caption(frame, evening.booklet)}</p>
          }
        </li>
      }
    </ol>
  </section>
}

// The moment that each mistake was really made is only marked once the evening is over.
view Notes(frame: Frame, is_over: Bool) {
  if is_over and frame.outcome is :fitted(_, :reversed, _) {
    <span class="note mistake"><Icon name={icons.x}/>"Wrong way"</span>
  }
  if not frame.partner_saw() {
    <span class="note unseen">
      <Icon name={icons.eye_off}/>
      if frame.has_surprise() { "Unseen, then found" } else { "Unseen" }
    </span>
  }
}
