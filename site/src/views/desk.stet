// The paper in the machine, which is where every line is written or read.
import ../rules/attempt { Attempt }
import ../rules/difference { Difference }
import ../rules/readback { read_back, unread_at, words_of }
import ../rules/round { Round }
import ../rules/sheet { Sheet, capacity }
import ../state/input
import ./brailler { Brailler }
import ./coach { Coach, SheetCoach }
import ./line { FittedLine, LineView }
import ./print_keys { PrintKeys }
import ./sheet_rows { PlainText, SheetRows }
import ./verdict { Verdict }

// What every desk has: its paper, with the machine below. A desk of the class `fitted` takes its
// height from the page, and not from what's on the paper.
view Desk(children: view(), machine: view(), ...section) {
  <section id="desk" aria-label="Desk" tabindex="-1" on.keydown={input.key_down(event)} ...>
    <div class="paper">children()</div>
    machine()
  </section>
}

// On each of these desks, the children go at the top of the paper.
pub view LessonDesk(round: Round, children: view()) {
  (attempt, direction) = (round.attempt, round.direction)
  is_shown = round.is_warming_up or attempt.is_shown

  <Desk>
    children()
    <LineView
      attempt={attempt}
      direction={direction}
      is_guided={round.is_warming_up}
      is_tall={round.lesson.includes(:messages)}
    />
    <Coach
      attempt={attempt}
      direction={direction}
      is_shown={is_shown}
      has_passed_over_enter={round.has_passed_over_enter()}
    />
    view machine() {
      match direction {
        :writing => <Brailler guide={if is_shown { attempt.wanted() } else { none }}/>
        :reading => <PrintKeys lesson={round.lesson}/>
      }
    }
  </Desk>
}

pub view NoteDesk(attempt: Attempt, children: view()) {
  <Desk class="fitted">
    children()
    <FittedLine attempt={attempt}/>
    <Coach attempt={attempt} direction={:writing} is_shown={attempt.is_shown}/>
    view machine() {
      <Brailler guide={if attempt.is_shown { attempt.wanted() } else { none }}/>
    }
  </Desk>
}

// A sheet takes any cells. A copy that's been checked has a verdict, which takes the place of the
// plain text.
pub view SheetDesk(sheet: Sheet, verdict: List<Difference>? = none, children: view()) {
  live pieces = read_back(sheet.entries)
  unread = unread_at(@pieces, sheet.cursor)

  <Desk class="fitted">
    children()
    <SheetRows pieces={@pieces} cursor={sheet.cursor} differences={verdict}/>
    if verdict is some(differences) {
      <div class="judgment">
        <Verdict differences={differences} as_read={words_of(@pieces)}/>
        if unread is not none { <SheetCoach unread={unread} is_full={sheet.is_full()}/> }
      </div>
    } else {
      <PlainText pieces={@pieces} cursor={sheet.cursor}/>
      <SheetCoach unread={unread} is_full={sheet.is_full()}/>
    }
    view machine() { <Brailler guide={none} is_for_sheet={true}/> }
  </Desk>
}

// How full a sheet is, and the button that clears it.
pub view SheetCount(sheet: Sheet) {
  <div class="count">
    <p class="full" role="status">
      if sheet.is_full() { "The sheet is full." }
    </p>
    if not sheet.is_full() { <p class="eyebrow">"{sheet.entries.size} of {capacity}"</p> }
    <button class="small ghost" on.click={input.ask_to_clear()}>"Clear"</button>
  </div>
}
