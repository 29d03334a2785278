import icons { Icon }
import ../rules/lesson { Direction, Lesson }
import ../state/drill
import ../state/screens

pub view LessonList() {
  <nav aria-label="Lessons">
    for lesson in Lesson.all {
      is_current = lesson == drill.round.lesson and not drill.round.is_review

      <button
        class="plain"
        id="lesson-{lesson.name}"
        aria-current={if is_current { "step" }}
        on.click={screens.start(lesson, drill.round.direction)}
      >
        <span class="ordinal">"{lesson.number()}"</span>
        <span class="title">{lesson.title}</span>
        for direction in Direction.all { <PassMark lesson={lesson} direction={direction}/> }
      </button>
    }
  </nav>
}

view PassMark(lesson: Lesson, direction: Direction) {
  is_passed = drill.progress.has_passed(lesson, direction)
  label = if is_passed {
    "Passed in {direction.name}"
  } else {
    "Not yet passed in {direction.name}"
  }

  <span class="mark" class.passed={is_passed} role="img" aria-label={label} data-tip={label}>
    <Icon name={if direction == :writing { icons.pencil } else { icons.eye }}/>
  </span>
}
