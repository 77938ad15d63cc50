// How to play, in three pictures.
import ../drawing/cover_art { Lesson, LessonArt }

table lesson_words(lesson: Lesson) -> (Str, Str) {
  :read  => ("Read the diagram.", "It's printed at an angle, and only one of A and B matches it. Robin has a reading too. A mistake won't show until several steps later.")
  :lift  => ("It takes two.", "Heavy parts move only if both of you choose to help. Take turns, hold things steady and make tea. Being corrected hurts Robin's pride.")
  :blame => ("Own it, or tape it.", "To put a mistake right, everything that holds it in has to come off. Tape is quicker. And Robin can only blame you for what Robin saw.")
}

pub view Lessons() {
  <ol class="lessons">
    for lesson in Lesson.all {
      (title, words) = lesson_words(lesson)
      <li class="sheet"><LessonArt lesson={lesson}/><p><b>{title}</b>" {words}"</p></li>
    }
  </ol>
}
