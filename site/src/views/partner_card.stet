// What your partner is about to do, and how they feel.
import icons { Icon }
import ../rules/evening { Evening }
import ../rules/mood { highest_level }
import ../words { forecast, mood_words }

pub view PartnerCard(evening: Evening) {
  live mood = evening.situation.mood

  <section class="sheet partner-card" aria-label="Robin">
    <div>
      <p class="forecast" role="status">{forecast(evening)}</p>
      <p class="mood-words">{mood_words(@mood)}</p>
    </div>
    <div class="meters">
      <Meter label="Warmth" level={@mood.warmth} icon={icons.heart} class="warmth"/>
      <Meter label="Pride" level={@mood.pride} icon={icons.crown} class="pride"/>
    </div>
  </section>
}

view Meter(label: Str, level: Int, icon: icons.Drawing, ...div) {
  <div
    ...
    role="meter"
    aria-label={label}
    aria-valuemin="0"
    aria-valuemax={highest_level}
    aria-valuenow={level}
  >
    <span class="name">{label}</span>
    for notch in 0..highest_level {
      <span class="pip" class.lit={notch < level}><Icon name={icon}/></span>
    }
    <b>{level}</b>
  </div>
}
