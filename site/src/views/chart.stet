import ../rules/braille { Sign, single_signs }
import ../rules/cell { Cell }
import ../rules/progress { Tally }
import ../rules/symbol { Digit, Mark, Symbol, small_letters }
import ./drawn_cell { DrawnCell }

// The letters are in rows of ten, so that each one stands under the shape that it's built from.
pub view Chart(tallies: Map<Cell, Tally>) {
  <section class="paper stack">
    <hgroup>
      <h2>"The cells"</h2>
      <p>"Once you've practiced a cell, it shows how often you had it right at the first try."</p>
    </hgroup>
    <ul class="chart" aria-label="Letters and digits">
      for i, letter in small_letters.sorted_by(it => it == :small(:w)) key i {
        <Entry tallies={tallies} cell={letter.cell()}>
          <b>{letter.print()}</b>
          if Digit.from_cell(letter.cell()) is some(digit) { " {digit.print}" }
        </Entry>
      }
    </ul>
    <ul class="chart" aria-label="Signs and punctuation">
      for sign in single_signs {
        <Entry tallies={tallies} cell={sign.cell()}>{sign.title}</Entry>
      }
      for mark in Mark.all {
        <Entry tallies={tallies} cell={Symbol.mark(mark).cell()}><b>{mark.print}</b></Entry>
      }
    </ul>
    // No lesson has the pair, so it has no tally.
    <figure class="pair">
      for i in 0..Sign.capital_pair.times { <DrawnCell cell={Sign.capital_pair.cell()}/> }
      <figcaption>
        <strong>{Sign.capital_pair.title}</strong>
        " Before a word, they make capitals of all its letters, as in OK, up to the first cell that isn't a letter."
      </figcaption>
    </figure>
  </section>
}

view Entry(tallies: Map<Cell, Tally>, cell: Cell, children: view()) {
  <li>
    <DrawnCell cell={cell}/>
    <span>children()</span>
    if tallies.get(cell) is some(tally) {
      <small class.shaky={tally.is_shaky()}>"{tally.clean} of {tally.tries}"</small>
    }
  </li>
}
