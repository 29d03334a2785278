// A finished note, as a pattern to emboss from either side of the paper.
import widgets/toasts
import ../rules/braille { Glyph, print_of }
import ../rules/note
import ../state/notepad { Side }
import ../state/screens
import ./drawn_cell { DrawnCell }

action copy_braille(glyphs: List<Glyph>) {
  skip if running

  text = glyphs.flat_map(glyph => glyph.cells()).map(cell => "{cell.unicode()}").join("")
  if await Clipboard.write(text) {
    toasts.show("Copied as braille characters.", kind: :success)
  } else {
    toasts.show("This browser wouldn't copy it.", kind: :error)
  }
}

pub view NoteCard(glyphs: List<Glyph>) {
  side = notepad.side

  <section class="paper stack" aria-label="Your note" tabindex="-1" autofocus>
    <header class="row">
      <h3>{print_of(glyphs)}</h3>
      <div class="segmented" role="group" aria-label="Side of the paper">
        for choice in Side.all {
          <button aria-pressed={choice == side} on.click={notepad.choose_side(choice)}>
            {choice.title}
          </button>
        }
      </div>
    </header>
    <div class="pattern" class.slate={side == :back}>
      for i, row in note.rows(glyphs) key i {
        spots = if side == :back { note.from_behind(row) } else { row }
        <div>
          for j, spot in spots key j {
            <figure><DrawnCell cell={spot.cell}/><figcaption>{spot.print}</figcaption></figure>
          }
        </div>
      }
    </div>
    <p class="muted">{side.advice}</p>
    <footer class="row">
      <button class="primary" on.click={Window.print()}>"Print the pattern"</button>
      <button on.click={copy_braille(glyphs)}>"Copy the braille"</button>
      <button on.click={screens.begin_copy()}>"Check my copy"</button>
      <button class="ghost end" on.click={notepad.redraft()}>"Write another"</button>
    </footer>
  </section>
}
