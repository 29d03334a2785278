// Steps and questions that the page tests share.
import json
import test_tabs { BoundingBox, BrowserTab, css, open_blank_tab, open_tab, wait }
import ./rules/helpers as rules { entries }
import ./rules/progress { Progress }
import ./rules/sheet { Sheet }

// The dots that a drawing shows as raised, as in "145", going by where its circles are.
pub fn drawn(tab: BrowserTab, selector: Str) -> Text {
  var numbers = ""
  for i, (x, y) in [(11, 12), (11, 30), (11, 48), (29, 12), (29, 30), (29, 48)] {
    raised = tab.count(css("{selector} .raised circle[cx='{x}'][cy='{y}']"))
    numbers.add("{i + 1}".repeat(raised))
  }

  numbers
}

// Chords a cell that's given by its dots, as in "145", and pauses as a learner would. With no dots,
// it presses the space bar.
pub fn chord(tab: BrowserTab, dots: Str, hold: Duration = 0s, pause: Duration = 1s) {
  if dots == "" { return tab.press("space") }
  keys = dots.bytes.map(dot => "{Char("fdsjkl"[dot - '1'])}")
  for key in keys { tab.key_down(key) }
  if hold > 0s { wait(hold) }
  for key in keys { tab.key_up(key) }
  wait(pause)
}

// These are written out by hand, and share nothing with the page's own tables.
const characters = "abcdefghijklmnopqrstuvwxyz.,!?':-"
const digits = "1234567890"

const patterns: List<Text> = [
  "1", "12", "14", "145", "15", "124", "1245", "125", "24", "245", "13", "123", "134", "1345",
  "135", "1234", "12345", "1235", "234", "2345", "136", "1236", "2456", "1346", "13456", "1356",
  "256", "2", "235", "236", "3", "25", "36",
]

// The text's cells as someone who knows braille would write them, signs and all.
pub fn cells_of(text: Str) -> List<Text> {
  var cells = List<Text>(), in_number = false
  for i, byte in text.lower_ascii().bytes {
    place = digits.bytes.find(byte) else characters.bytes.find(byte) else -1
    if byte != text[i] and text.bytes.get(i - 1) is not some('A'..='Z') {
      cells.push("6")
      if text.bytes.get(i + 1) is some('A'..='Z') { cells.push("6") }
    }

    if byte.is_digit() and not in_number { cells.push("3456") }
    if in_number and text[i] is 'a'..='j' { cells.push("56") }
    if byte == ' ' { cells.push("") } else { cells.push(patterns[place]) }
    in_number = byte.is_digit() or (in_number and byte is '.' | ',')
  }

  cells
}

pub fn write(tab: BrowserTab, text: Str) {
  for dots in cells_of(text) { chord(tab, dots) }
}

// Reads the line from its drawn cells, as someone who knows braille would.
pub fn read_line(tab: BrowserTab) -> Text {
  var text = "", is_capital = false, in_number = false
  for dots in drawn_line(tab) {
    place = patterns.find(dots) else {
      if dots == "" { text.add(" ") }
      (is_capital, in_number) = (dots == "6", dots == "3456")
      continue
    }

    print = (if in_number and place < 10 { digits } else { characters })[place..place + 1]
    in_number = in_number and (place < 10 or print is "." | ",")
    if is_capital { text.add(print.upper_ascii()) } else { text.add(print) }
    is_capital = false
  }

  text
}

fn drawn_line(tab: BrowserTab) -> List<Text> {
  glyphs = children(tab, ".line").flat_map(word => children(tab, word))
  glyphs.flat_map(glyph => children(tab, "{glyph} .cells")).map(cell => drawn(tab, cell))
}

// A selector for each child of an element.
pub fn children(tab: BrowserTab, parent: Str) -> List<Text> {
  List.filled_by(tab.count(css("{parent} > *")), i => "{parent} > :nth-child({i + 1})")
}

pub fn type_keys(tab: BrowserTab, text: Str) {
  for char in text.chars {
    tab.press(if char == ' ' { "space" } else { "{char}" })
  }
}

// The print that's on the line.
pub fn printed(tab: BrowserTab) -> Text {
  words = children(tab, ".line").map(word => tab.texts(css("{word} .print")).join(""))
  words.join(" ")
}

pub fn done_count(tab: BrowserTab) -> Int { tab.count(css(".line .done")) }

pub fn coach_says(tab: BrowserTab) -> List<Text> { tab.texts(css(".coach h3, .coach p")) }

pub fn choose_lesson(tab: BrowserTab, title: Str) { tab.click(css("nav button", showing: title)) }

// Writes lines until one has the letter, and chords the wrong dots there before finishing it.
pub fn slip_at(tab: BrowserTab, letter: u8, wrong_dots: Str) {
  while not printed(tab).bytes.has(letter) { write(tab, printed(tab)) }
  word = printed(tab)
  at = word.bytes.find(letter) else panic("the letter has gone")
  write(tab, word[..at])
  chord(tab, wrong_dots)
  write(tab, word[at..])
}

// Tab from the last control goes to the browser's own bar. The page still shows, but its window
// has lost the focus.
pub fn leave_window_and_return(tab: BrowserTab) {
  tab.press_in("One key at a time", "tab")
  expect tab.count(css(":focus")) == 0
  tab.focus(css("#desk"))
}

// A narrow window has a touch screen.
pub fn open_sized(width: Int, height: Int) -> BrowserTab {
  tab = open_blank_tab()
  if width < 1000 { tab.add_touch_screen() }
  tab.resize(width, height)

  // Every frame of a pause has to be run, and nothing here needs them.
  tab.set_frame_rate(2)
  tab.visit("/")
  tab
}

// The same with One key at a time turned off, since on a phone it starts out on.
pub fn open_unlatched(width: Int, height: Int) -> BrowserTab {
  tab = open_sized(width, height)
  tab.store(:local, "six-keys.latching", "false")
  tab
}

// Saves this text as the progress, as another tab would.
pub fn store_progress(tab: BrowserTab, text: Str) { tab.store(:local, "six-keys.progress", text) }

// Loads the page with this text already saved as its progress.
pub fn open_with_saved(text: Str) -> BrowserTab {
  tab = open_blank_tab()
  store_progress(tab, text)
  tab.visit("/")
  tab
}

pub fn open_with_progress(progress: Progress) -> BrowserTab {
  open_with_saved(json.encode(progress))
}

// Layout works in fractions of a pixel, and scrolling in whole ones.
pub fn is_inside(inner: BoundingBox, outer: BoundingBox) -> Bool {
  inner.x > outer.x - 1.0
    and inner.y > outer.y - 1.0
    and inner.x + inner.width < outer.x + outer.width + 1.0
    and inner.y + inner.height < outer.y + outer.height + 1.0
}

pub fn tap_cell(tab: BrowserTab, dots: Str) {
  for dot in dots.chars { tab.tap("Dot {dot}") }
  tab.tap(css(".bar"))
}

// Writes on a sheet: cells by their dots, with _ for the space bar and / for Enter.
pub fn write_cells(tab: BrowserTab, script: Str) {
  for word in script.words() {
    match word {
      "_" => tab.press("space")
      "/" => tab.press("enter")
      else => chord(tab, word, pause: 0s)
    }
  }
}

// What's drawn on a sheet, in the same form, with | for the cursor.
pub fn sheet_cells(tab: BrowserTab) -> Text {
  var found = List<Text>()
  words = children(tab, ".rows").flat_map(row => children(tab, row))
  for character in words.flat_map(word => children(tab, word)) {
    for place in children(tab, "{character} .cells") {
      if tab.count(css("{place}#cursor")) == 1 { found.push("|") }
      if tab.count(css("{place} .row-end")) == 1 { found.push("/") }
      label = if tab.count(css("{place} .cell")) == 1 { drawn(tab, place) } else { continue }
      if label == "" { found.push("_") } else { found.push(label) }
    }
  }

  found.join(" ")
}

pub fn sheet_text(tab: BrowserTab) -> Text { tab.texts(css(".plain-text")).join("") }

// Opens the free sheet in a new tab, and writes these cells on it.
pub fn open_sheet(script: Str = "") -> BrowserTab {
  tab = open_tab("/")
  tab.click("Read it back")
  write_cells(tab, script)
  tab
}

// This is as long as a note can be.
pub const school_note =
  "Good luck at school today, Mia! I will pick you up at 3:15. I love you lots. Dad"

pub fn draft_note(tab: BrowserTab, note: Str) {
  tab.click("Your note")
  tab.type("What would you like to say?", note)
}

pub fn begin_note(tab: BrowserTab, note: Str) {
  draft_note(tab, note)
  tab.click("Braille it")
}

// Begins a note in a new tab.
pub fn open_note(note: Str) -> BrowserTab {
  tab = open_tab("/")
  begin_note(tab, note)
  tab
}

// The dots of each cell in a pattern's first row, from the left.
pub fn first_row(tab: BrowserTab) -> List<Text> {
  children(tab, ".pattern > :first-child").map(cell => drawn(tab, cell))
}

pub fn begin_copy(tab: BrowserTab, note: Str) {
  begin_note(tab, note)
  for target in ["Skip to the pattern", "Check my copy"] { tab.click(target) }
}

// Saves a free sheet, as another tab would, with its cursor at the end.
pub fn store_sheet(tab: BrowserTab, script: Str) {
  var sheet = Sheet()
  for entry in entries(script) { sheet.apply(:write(entry)) }
  tab.store(:local, "six-keys.sheet", json.encode(sheet))
}

// The cursor, the coach and every drawn key are wholly on the screen, with none over another.
pub fn expect_sheet_in_view(tab: BrowserTab, width: Int, height: Int) {
  window = BoundingBox { x: 0.0, y: 0.0, width: F64(width), height: F64(height) }
  boxes = tab.bounding_boxes(css(".rows, #cursor, .machine, .key, .paper > *"))
  expect boxes.filter(box => not is_inside(box, window)) == []
  expect is_inside(tab.bounding_box(css("#cursor")), tab.bounding_box(css(".rows")))
  parts = tab.bounding_boxes(css(".paper > *, .machine"))
  for at in 1..parts.size {
    expect parts[at - 1].y + parts[at - 1].height < parts[at].y + 1.0
  }
}
