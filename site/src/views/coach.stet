// Under the line, the coach explains the last mistake, or else says what to do.
import ../rules/advice
import ../rules/attempt { Attempt }
import ../rules/braille { Glyph }
import ../rules/cell { Cell, blank }
import ../rules/lesson { Direction }
import ../rules/mistake { Slip }
import ../rules/readback { Reason }
import ../rules/wording { cell_name_at, dot_list, symbol_name }
import ../state/input
import ../state/keys
import ./comparison { Comparison }

pub view Coach(
  attempt: Attempt,
  direction: Direction,
  is_shown: Bool,
  has_passed_over_enter: Bool = false,
) {
  glyph = attempt.current() else return
  wanted = attempt.wanted() else return

  <div class="coach" class.correcting={attempt.latest_slip is not none}>
    <div class="speech" role="status">
      if attempt.latest_slip is some(slip) and advice.for_attempt(attempt) is some(explanation) {
        <Correction slip={slip} explanation={explanation}/>
      } else if has_passed_over_enter {
        <p>"Press Enter again for a hint."</p>
      } else if direction == :writing {
        <WritingHelp
          glyph={glyph}
          wanted={wanted}
          signs_written={attempt.signs_written}
          is_shown={is_shown}
        />
      } else if is_shown {
        <hgroup>
          <h3>"This is {symbol_name(glyph.symbol)}"</h3>
          <p>"Look at its shape, and type it to go on."</p>
        </hgroup>
      } else {
        <p>"Type what the highlighted braille says."</p>
      }
    </div>
    if not is_shown and attempt.latest_slip is none {
      <button class="small" aria-label="Show me" on.click={input.show_hint()}>
        "Show me" <kbd class="wide-only">"Enter"</kbd>
      </button>
    }
  </div>
}

view Correction(slip: Slip, explanation: Str) {
  <Comparison slip={slip}/>
  <hgroup><h3>{slip.kind.title}</h3><p>{explanation}</p></hgroup>
}

view WritingHelp(glyph: Glyph, wanted: Cell, signs_written: Int, is_shown: Bool) {
  name: Text = match (glyph.sign, signs_written) {
    (some(:capital_pair), 0) => "the first of two capital signs"
    (some(:capital_pair), 1) => "the second capital sign"
    else => cell_name_at(wanted, glyph.symbol)
  }

  <hgroup>
    if is_shown and wanted != blank {
      <h3>
        "For {name}, press {dot_list(wanted)}"
        for dot in reverse wanted.dots() if dot <= 3 { " " <kbd>{keys.cap(dot)}</kbd> }
        for dot in wanted.dots() if dot > 3 { " " <kbd>{keys.cap(dot)}</kbd> }
      </h3>
    }
    <p>
      if wanted == blank { "Press the space bar." } else { <HowToChord/> }
    </p>
  </hgroup>
}

view HowToChord() {
  if keys.takes_taps {
    "Latch each dot's key down, and then press Release, which is the space bar."
  } else {
    <span class="home-row">"Rest your fingers on S D F and J K L. "</span>
    "Press a cell's keys together, and let them all go to write it."
  }
}

// Under a sheet, the coach explains the cell just before the cursor, if that one is unread.
pub view SheetCoach(unread: (Cell, Reason)?, is_full: Bool) {
  is_waiting = unread is some((_, :waiting_sign(_)))

  <div class="coach brief" class.correcting={unread is not none and not is_waiting}>
    <hgroup role="status">
      if unread is some((cell, reason)) {
        <h3>"{if is_waiting { "Waiting" } else { "Unread" }}: {dot_list(cell)}"</h3>
        <p>{advice.for_unread(reason)}</p>
      } else if is_full {
        <p>"Take out a cell to make room for another."</p>
      } else {
        <p><HowToChord/></p>
      }
    </hgroup>
  </div>
}
