// A sheet of cells that are written freely, with a cursor among them.
import json { Json }
import ./cell { Cell, blank }

pub const capacity = 300

pub type Entry = cell(Cell) | row_end
pub Entry is Json

// A row's end acts as a space.
pub fn Entry.as_cell(self) -> Cell {
  match self {
    :cell(cell) => cell
    :row_end => blank
  }
}

// The cursor counts the entries that are before it.
pub type Sheet { pub readonly entries: List<Entry> = [], pub readonly cursor: Int = 0 }
  claim 0 <= @cursor <= @entries.size <= 300

pub Sheet is Json

pub fn Sheet.new() -> Sheet {
  claim result.entries.is_empty()

  Sheet {}
}

pub fn Sheet.cells(self) -> List<Cell> { @entries.map(entry => entry.as_cell()) }

pub fn Sheet.is_full(self) -> Bool { @entries.size == capacity }

pub type Move = left | right | up | down | to(Int)
pub type Command = write(Entry) | backspace | move(Move) | clear

pub fn Sheet.apply(edit self, command: Command) {
  spec before = old @entries
  spec at = old @cursor
  claim match command {
    :write(entry) if before.size < 300 =>
      @entries == before[..at] + [entry] + before[at..] and @cursor == at + 1
    :backspace if at > 0 => @entries == before[..at - 1] + before[at..] and @cursor == at - 1
    :move(_) => @entries == before
    :clear => @entries.is_empty()
    else => identical(self, old self)
  }

  match command {
    :write(entry) => @write(entry)
    :backspace => @backspace()
    :move(move) => @move_cursor(move)
    :clear => self = Sheet()
  }
}

fn Sheet.write(edit self, entry: Entry) {
  if @is_full() { return }
  @entries.insert(@cursor, entry)
  @cursor += 1
}

fn Sheet.backspace(edit self) {
  if @cursor == 0 { return }
  @cursor -= 1
  _ = @entries.remove(@cursor)
}

// The cursor stops at either end of the sheet, and at the end of a row that's too short for it.
fn Sheet.move_cursor(edit self, move: Move) {
  (start, end) = @row_at(@cursor)
  column = @cursor - start
  target = match move {
    :left => @cursor - 1
    :right => @cursor + 1
    :up => if start == 0 { 0 } else { @in_row_at(start - 1, column) }
    :down => if end == @entries.size { end } else { @in_row_at(end + 1, column) }
    :to(place) => place
  }

  @cursor = target.clamp(0, @entries.size)
}

// The first and the last place for the cursor in the row that has this place.
fn Sheet.row_at(self, place: Int) -> (Int, Int) {
  start = if @entries[..place].find_last_where(it => it == :row_end) is some(at) {
    at + 1
  } else {
    0
  }

  end = if @entries[place..].find(:row_end) is some(ahead) { place + ahead } else { @entries.size }
  (start, end)
}

fn Sheet.in_row_at(self, place: Int, column: Int) -> Int {
  (start, end) = @row_at(place)
  min(start + column, end)
}
