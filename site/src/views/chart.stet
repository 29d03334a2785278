import ../rules/braille { Sign }
import ../rules/cell { Cell }
import ../rules/symbol { Digit, Mark, Symbol, small_letters }
import ./drawn_cell { DrawnCell }

// The letters are in rows of ten, so that each one stands under the shape that it's built from.
pub view Chart() {
  <section class="sheet stack">
    <h2>"The cells"</h2>
    <ul class="chart" aria-label="Letters and digits">
      for i, letter in small_letters.sorted_by(it => it == :small(:w)) key i {
        <Entry cell={letter.cell()}>
          <b>{letter.print()}</b>
          if Digit.from_cell(letter.cell()) is some(digit) { " {digit.print}" }
        </Entry>
      }
    </ul>
    <ul class="chart" aria-label="Signs and punctuation">
      for sign in Sign.all { <Entry cell={sign.cell()}>{sign.title}</Entry> }
      for mark in Mark.all {
        <Entry cell={Symbol.mark(mark).cell()}><b>{mark.print}</b></Entry>
      }
    </ul>
  </section>
}

view Entry(cell: Cell, children: view()) {
  <li>
    <DrawnCell cell={cell}/>
    <span>children()</span>
  </li>
}
