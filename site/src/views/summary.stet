// The end of a round: how it went, and what to do next.
import ../rules/attempt { Outcome }
import ../rules/progress { pass_percent }
import ../rules/round { Round }
import ../state/drill
import ../state/input
import ../state/screens
import ./drawn_cell { DrawnCell }
import ./kind_bars { KindBars }

pub view Summary(round: Round) {
  score = round.score()
  slips = round.slips()

  // The paper takes the focus and not its button, which a space after the last word would press.
  <section
    class="paper summary"
    aria-label="Results"
    tabindex="-1"
    autofocus
    on.keydown.enter={if event.target_is_self { input.enter_in_round(event) }}
  >
    <header>
      <p class="score" class.passed={score.is_pass()}>"{score.percent()}%"</p>
      <hgroup>
        <h3>{verdict(round)}</h3>
        <p>
          "{score.clean} of {score.total} characters were right at the first try, with no hint."
        </p>
      </hgroup>
    </header>
    <div class="details">
      <ul class="lines">
        for i, line in round.finished key i { <FinishedLine line={line}/> }
      </ul>
      <div class="mistakes">
        <h3 class="eyebrow">"Mistakes"</h3>
        if slips.is_empty() { <p>"Not one."</p> }
        <KindBars counts={slips.map(slip => (slip.kind, 1))}/>
      </div>
    </div>
    <footer class="row">
      <button class="primary" on.click={screens.go_on()}>{next_label(round)}</button>
      if not round.is_review and drill.next_step != (round.lesson, round.direction) {
        <button on.click={screens.start(round.lesson, round.direction)}>"Another round"</button>
      }
      <p role="status">
        if round.has_passed_over_enter() { "Press Enter again to go on." }
      </p>
    </footer>
  </section>
}

fn verdict(round: Round) -> Text {
  if round.is_review { return "Review finished" }
  if round.score().is_pass() {
    "Passed in {round.direction.name}"
  } else {
    "A pass takes {pass_percent}%"
  }
}

fn next_label(round: Round) -> Text {
  if round.is_review { return "Back to the lessons" }
  (lesson, direction) = drill.next_step else return "See your progress"
  if lesson != round.lesson { return "Next: {lesson.title}" }
  if direction == round.direction { "Another round" } else { "Now try {direction.name}" }
}

view FinishedLine(line: [Outcome]) {
  <li>
    for i, outcome in line key i {
      <div class="written" class.slipped={not outcome.is_clean()}>
        <span>{outcome.glyph.symbol.print()}</span>
        <div>
          for j, cell in outcome.glyph.cells() key j { <DrawnCell cell={cell} aria-hidden="true"/> }
        </div>
      </div>
    }
  </li>
}
