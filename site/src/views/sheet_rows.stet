// A sheet's cells with their print above them, and the same print as plain text.
import icons { Icon }
import ../rules/difference { Difference }
import ../rules/readback { Piece, before_cursor, plain_text }
import ../rules/sheet { Entry }
import ../state/input
import ./drawn_cell { DrawnCell }

// A piece, and the place of its first cell. After the last piece, there's a place with none.
data Placed { key at: Int, piece: Piece? }

// Rows, each of which is the words that it may wrap between.
fn lay_out(pieces: [Piece]) -> List<List<List<Placed>>> {
  var rows = List<List<List<Placed>>>(), row = List<List<Placed>>(), word = List<Placed>(), at = 0
  for piece in pieces {
    word.push(Placed { at, piece })
    at += piece.entries().size
    if piece.symbol() is some(:space) { row.push(replace(edit word, [])) }
    if piece == :row_end { rows.push(replace(edit row, [])) }
  }

  word.push(Placed { at, piece: none })
  row.push(word)
  rows.push(row)
  rows
}

pub view SheetRows(pieces: [Piece], cursor: Int, differences: List<Difference>?) {
  task follow {
    // A verdict takes room from the rows.
    restart on pieces, cursor, differences

    loop {
      Window.scroll_into_view("cursor")
      await Window.wait_for(["resize"])
    }
  }

  <div class="room">
    <div class="rows" role="group" aria-label="Cells">
      for i, row in lay_out(pieces) key i {
        end = row.last()?.last()?.at else panic("a row is empty")

        <div class="written" role="presentation" on.click={input.command(:move(:to(end)))}>
          for j, word in row key j {
            <div class="word">
              for placed in word {
                <Character placed={placed} cursor={cursor} differences={differences else []}/>
              }
            </div>
          }
        </div>
      }
    </div>
  </div>
}

view Character(placed: Placed, cursor: Int, differences: [Difference]) {
  piece = placed.piece
  is_waiting = piece is some(:unread(_, :waiting_sign(_)))

  <Gap at={placed.at} differences={differences}/>
  <div class="character" class.unread={piece is some(:unread(_, _))} class.waiting={is_waiting}>
    <span class="print">
      match piece {
        some(:character(glyph)) => "{glyph.symbol.print()}"
        some(:unread(_, _)) => <span
          role="img"
          aria-label={if is_waiting { "Waiting" } else { "Unread" }}
        >
          <Icon name={if is_waiting { icons.hourglass } else { icons.triangle_alert }}/>
        </span>
        else => {}
      }
    </span>
    <div class="cells">
      if piece is some(written) {
        for i, entry in written.entries() key i {
          if i > 0 { <Gap at={placed.at + i} differences={differences}/> }
          <Place at={placed.at + i} entry={entry} cursor={cursor} differences={differences}/>
        }
      } else {
        <Place at={placed.at} entry={none} cursor={cursor} differences={differences}/>
      }
    </div>
  </div>
}

// The cursor is drawn at the left edge of the place that comes after it. A difference is marked
// with its number in the list.
view Place(at: Int, entry: Entry?, cursor: Int, differences: [Difference]) {
  wrong = differences.find_where(it => it.start <= at < it.end)

  <div
    id={if at == cursor { "cursor" }}
    class="place"
    class.differs={wrong is not none}
    role="presentation"
    on.click={
      event.stop_propagation()
      is_after = entry is some(:cell(_)) and event.x > event.width / 3.0
      input.command(:move(:to(if is_after { at + 1 } else { at })))
    }
  >
    match entry {
      some(:cell(cell)) => <DrawnCell cell={cell}/>
      some(:row_end) => <span class="row-end" role="img" aria-label="Row end">
        <Icon name={icons.corner_down_left}/>
      </span>
      none => {}
    }
    if wrong is some(number) { <b class="tag">"{number + 1}"</b> }
  </div>
}

// Where cells are missing, one gap is drawn for them all.
view Gap(at: Int, differences: [Difference]) {
  first = differences.find_where(it => it.start == at == it.end) else return
  last = first + differences.count(it => it.start == at == it.end) - 1

  <div
    class="gap"
    role="presentation"
    on.click={
      event.stop_propagation()
      input.command(:move(:to(at)))
    }
  >
    <b class="tag">
      if first == last { "{first + 1}" } else { "{first + 1}–{last + 1}" }
    </b>
  </div>
}

// A long text scrolls, to show the line that the cursor is in. As in the rows, the cursor goes with
// what comes after it.
pub view PlainText(pieces: [Piece], cursor: Int) {
  task follow {
    restart on pieces, cursor

    Window.scroll_into_view("place-in-text")
  }

  start = before_cursor(pieces, cursor).size
  end = min(start + 1, pieces.size)

  <p class="plain-text" role="group" aria-label="What it says">
    "{plain_text(pieces[..start])}"
    <span id="place-in-text">"{plain_text(pieces[start..end])}"</span>
    "{plain_text(pieces[end..])}"
  </p>
}
