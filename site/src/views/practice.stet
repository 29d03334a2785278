import ../rules/braille { print_of }
import ../rules/lesson { Direction, tip }
import ../rules/round { Round }
import ../rules/wording { trouble_name }
import ../state/drill
import ../state/screens
import ./desk { LessonDesk }
import ./summary { Summary }

const review_tip =
  "These lines come from every lesson you've reached, starting with those that have your mix-ups."

pub view Practice() {
  round = drill.round

  <div class="practice">
    <header>
      <h2>
        if round.is_review { "Review" } else { {round.lesson.title} }
      </h2>
      <div class="segmented" role="group" aria-label="Direction">
        for direction in Direction.all {
          <button aria-pressed={direction == round.direction} on.click={screens.turn(direction)}>
            {direction.title}
          </button>
        }
      </div>
      <p class="tip">
        {if round.is_review { review_tip } else { tip(round.lesson) }}
      </p>
    </header>
    if round.is_over() {
      <Summary round={round}/>
    } else {
      <LessonDesk round={round}><Margin round={round}/></LessonDesk>
    }
  </div>
}

// The top of the paper says how far the round has got, and keeps the line that was just finished.
view Margin(round: Round) {
  <div class="margin">
    <p class="eyebrow">
      if round.is_warming_up {
        "Warm-up"
      } else {
        "Line {round.finished.size + 1} of {round.length}"
      }
    </p>
    if round.reason is some(slip) { <p class="reason">"Chosen for {trouble_name(slip)}"</p> }
    if not round.previous.is_empty() {
      <p class="previous" key={round.finished.size}>
        "✓ {print_of(round.previous.map(outcome => outcome.glyph))}"
      </p>
    }
  </div>
}
