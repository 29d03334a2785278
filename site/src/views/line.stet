// The line on the paper: print above, braille below, and whichever is asked for left blank.
import ../rules/attempt { Attempt }
import ../rules/braille { Glyph }
import ../rules/cell { blank }
import ../rules/lesson { Direction }
import ./drawn_cell { DrawnCell }

// A tall one has room for any message, however short its own line is.
pub view LineView(
  attempt: Attempt,
  direction: Direction,
  is_guided: Bool = false,
  is_tall: Bool = false,
) {
  size = attempt.glyphs.sum(glyph => glyph.cells().size)

  <div class="line" style.--cells={size} class.long={size > 17} class.tall={is_tall}>
    for (start, end) in word_spans(attempt.glyphs) key start {
      <div class="word">
        for at in start..end {
          <Character attempt={attempt} at={at} direction={direction} is_guided={is_guided}/>
        }
      </div>
    }
  </div>
}

// Shows as many of a note's rows as there's room for, and scrolls to keep up with the learner.
pub view FittedLine(attempt: Attempt) {
  // A sign or a hint widens a character, and can send its word to the next row.
  task follow {
    restart on attempt

    loop {
      Window.scroll_into_view("current-character")
      await Window.wait_for(["resize"])
    }
  }

  <div class="room"><LineView attempt={attempt} direction={:writing}/></div>
}

// A line wraps only between these. Each has a word and the space after it.
fn word_spans(glyphs: [Glyph]) -> List<(Int, Int)> {
  var spans = List<(Int, Int)>(), start = 0
  for at, glyph in glyphs {
    if glyph.symbol == :space or at == glyphs.size - 1 {
      spans.push((start, at + 1))
      start = at + 1
    }
  }

  spans
}

view Character(attempt: Attempt, at: Int, direction: Direction, is_guided: Bool) {
  glyph = attempt.glyphs.get(at) else return
  is_done = at < attempt.done.size
  is_current = at == attempt.done.size
  is_shown = is_guided or (is_current and attempt.is_shown)
  knows_print = is_done or direction == :writing

  <div
    id={if is_current { "current-character" }}
    class="character"
    class.current={is_current}
    class.done={is_done}
    class.slipped={is_done and not attempt.done[at].slips.is_empty()}
  >
    <span class="print" class.guide={not knows_print}>
      if knows_print or is_shown { {glyph.symbol.print()} }
      if is_current and glyph.symbol == :space { <small>"space"</small> }
    </span>
    <div class="cells">
      for i, cell in glyph.cells() key i {
        // Only one empty cell is drawn ahead, so that nothing gives away that a sign is due.
        written = if is_current { attempt.signs_written } else { 0 }

        if is_done or direction == :reading or i < written {
          <DrawnCell cell={cell} class="embossed"/>
        } else if is_shown {
          <DrawnCell cell={cell} is_numbered={true} class="guide"/>
        } else if i == written {
          <DrawnCell cell={blank} aria-hidden="true"/>
        }
      }
    </div>
  </div>
}
