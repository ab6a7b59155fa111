// The list of rehearsals to choose from.
import icons { Icon }
import widgets/dialog
import ./ballet
import ./game
import ./lessons { Lesson }
import ./settings

pub view Rehearsals(on.close) {
  fn begin(lesson: Lesson) {
    ballet.close()
    game.rehearse(lesson)
    on.close()
  }

  <dialog.Dialog aria-label="Choose a rehearsal" on.close={on.close()}>
    <h2>"The rehearsal room"</h2>
    <p>
      "The first four teach the game. The rest are puzzles, in which you mustn't lose a dancer."
    </p>
    <ol>
      for lesson in Lesson.all {
        <li>
          <button class="plain" data-lesson={lesson.name} on.click={begin(lesson)}>
            <span>"{Int(lesson) + 1}. {lesson.title} " <small>{lesson.goal()}</small></span>
            if settings.passed_lessons.has(lesson) {
              <span class="passed">
                <Icon name={icons.check}/><span class="sr-only">"Passed"</span>
              </span>
            }
          </button>
        </li>
      }
    </ol>
    <footer><button on.click={on.close()}>"Close"</button></footer>
  </dialog.Dialog>
}
