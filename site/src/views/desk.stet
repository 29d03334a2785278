// The paper in the machine, which is where every line is written or read.
import ../rules/attempt { Attempt }
import ../rules/difference { Difference }
import ../rules/lesson { Direction, Lesson }
import ../rules/readback { read_back, unread_at, words_of }
import ../rules/sheet { Sheet, capacity }
import ../state/input
import ./brailler { Brailler }
import ./coach { Coach, SheetCoach }
import ./line { FittedLine, LineView }
import ./print_keys { PrintKeys }
import ./sheet_rows { PlainText, SheetRows }
import ./verdict { Verdict }

// The children go at the top of the paper. A fitted desk takes its height from the page, and not
// from its line.
pub view Desk(
  attempt: Attempt,
  lesson: Lesson,
  direction: Direction,
  is_guided: Bool = false,
  has_passed_over_enter: Bool = false,
  is_fitted: Bool = false,
  children: view(),
) {
  is_shown = is_guided or attempt.is_shown

  <section
    id="desk"
    class.fitted={is_fitted}
    aria-label="Desk"
    tabindex="-1"
    on.keydown={input.key_down(event)}
  >
    <div class="sheet">
      children()
      if is_fitted {
        <FittedLine attempt={attempt} direction={direction} is_guided={is_guided}/>
      } else {
        <LineView
          attempt={attempt}
          direction={direction}
          is_guided={is_guided}
          is_tall={lesson.includes(:messages)}
        />
      }
      <Coach
        attempt={attempt}
        direction={direction}
        is_shown={is_shown}
        has_passed_over_enter={has_passed_over_enter}
      />
    </div>
    match direction {
      :writing => <Brailler guide={if is_shown { attempt.wanted() } else { none }}/>
      :reading => <PrintKeys lesson={lesson}/>
    }
  </section>
}

// The desk with a sheet in it, which takes any cells. The children go at the top of the paper. A
// copy that's been checked has a verdict, which takes the place of the plain text.
pub view SheetDesk(sheet: Sheet, verdict: List<Difference>? = none, children: view()) {
  live pieces = read_back(sheet.entries)
  unread = unread_at(@pieces, sheet.cursor)

  <section
    id="desk"
    class="fitted"
    aria-label="Desk"
    tabindex="-1"
    on.keydown={input.key_down(event)}
  >
    <div class="sheet">
      children()
      <SheetRows pieces={@pieces} cursor={sheet.cursor} differences={verdict}/>
      if verdict is some(differences) {
        <div class="judgment">
          <Verdict differences={differences} as_read={words_of(@pieces)}/>
          if unread is not none { <SheetCoach unread={unread} is_full={sheet.is_full()}/> }
        </div>
      } else {
        <PlainText pieces={@pieces} cursor={sheet.cursor}/>
        <SheetCoach unread={unread} is_full={sheet.is_full()}/>
      }
    </div>
    <Brailler guide={none} is_for_sheet={true}/>
  </section>
}

// How full a sheet is, and the button that clears it.
pub view SheetCount(sheet: Sheet) {
  <div class="count">
    <p class="full" role="status">
      if sheet.is_full() { "The sheet is full." }
    </p>
    if not sheet.is_full() { <p class="eyebrow">"{sheet.entries.size} of {capacity}"</p> }
    <button class="small ghost" on.click={input.ask_to_clear()}>"Clear"</button>
  </div>
}
