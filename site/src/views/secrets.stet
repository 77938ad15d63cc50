// The tape that Robin doesn't know of.
import icons { Icon }
import ../rules/evening { Evening }
import ../words { secret_words }

pub view Secrets(evening: Evening) {
  live at_risk = evening.secrets_at_risk()

  <section class="sheet secrets" aria-label="Your secrets">
    <h2><Icon name={icons.eye_off}/>"Your secrets"</h2>
    <ul>
      for part in evening.situation.secrets {
        <li class.at-risk={@at_risk.has(part)}>
          <b>"The taped {part.label}."</b>" {secret_words(part, evening)}"
        </li>
      }
    </ul>
  </section>
}
