// What the keys do after Escape has abandoned a chord.
import test_tabs { BrowserTab, css, open_tab }
import ./helpers {
  begin_copy, done_count, drawn, leave_window_and_return, open_note, open_sheet, sheet_cells,
  sheet_text, write_cells,
}

with test_tabs

fn escape_with_l_down(tab: BrowserTab) {
  tab.key_down("l")
  tab.press("escape")
}

test "in a note, nothing is written or counted after Escape until every key is up" {
  tab = open_note("ab")
  escape_with_l_down(tab)
  tab.press("f")
  tab.key_up("l")
  expect done_count(tab) == 0 and tab.count(css(".coach h3")) == 0
  tab.press("f")
  expect done_count(tab) == 1 and tab.count(css(".slipped")) == 0
}

test "on a sheet, nothing is written after Escape until every key is up" {
  tab = open_sheet()
  escape_with_l_down(tab)
  for key in ["f", "space", "enter"] { tab.press(key) }
  tab.key_up("l")
  expect sheet_cells(tab) == "|"
  tab.press("f")
  expect sheet_cells(tab) == "1 |"
}

test "on a copy, Backspace still works while the page waits for a key" {
  tab = open_tab("/")
  begin_copy(tab, "ab")
  write_cells(tab, "1 14")
  escape_with_l_down(tab)
  for key in ["enter", "space", "f", "backspace"] { tab.press(key) }
  expect sheet_text(tab) == "a"
  tab.key_up("l")
  write_cells(tab, "12")
  tab.click("Check")
  expect tab.texts(css(".verdict")) == ["Your copy is right."]
}

test "latched dots are dropped by Escape, and by a visit to another screen" {
  tab = open_sheet()
  tab.click("One key at a time")
  for key in ["f", "d", "escape", "f", "j", "space"] { tab.press(key) }
  expect sheet_text(tab) == "c"
  tab.press("s")
  for screen in ["Practice", "Read it back"] { tab.click(screen) }
  for key in ["f", "space"] { tab.press(key) }
  expect sheet_text(tab) == "ca"
}

test "a key that's let go in another window after Escape doesn't leave the keys dead" {
  tab = open_sheet()
  escape_with_l_down(tab)
  leave_window_and_return(tab)
  tab.press("f")
  expect sheet_cells(tab) == "1 |"
}

table HandKey | dots: Str {
  f           | "1"
  l           | "6"
  space       | ""
}

// A move sends a key down if it's up, and otherwise up. Going away lets go of every key unseen.
type Step = move(HandKey) | tap(HandKey) | escape | go_away
type Steps = List<Step> where it.size <= 16

test "after Escape the keys do nothing until all are up, and then they always work" (
  steps: Steps,
  is_latching: Bool,
) {
  set_time_limit(240s)
  tab = open_sheet()
  if is_latching { tab.click("One key at a time") }
  var held = List<HandKey>(), unseen = List<HandKey>(), gathered = List<HandKey>()
  var is_abandoned = false, written = ""
  moves = steps.flat_map(step => if step is :tap(key) {
    List.filled(2, Step.move(key))
  } else {
    List.filled(1, step)
  })

  for step in [Step.move(:l), Step.escape] + moves {
    var is_complete = false
    match step {
      :move(key) if held.has(key) => {
        tab.key_up(key.name)
        held.retain(other => other != key)
        is_complete = held.is_empty() and not is_latching
      }
      :move(key) => {
        // The test's own keyboard still has it down.
        if unseen.has(key) { tab.key_up(key.name) }
        unseen.retain(other => other != key)
        tab.key_down(key.name)
        held.push(key)
        if is_latching and gathered.has(key) {
          gathered.retain(other => other != key)
        } else {
          gathered.push(key)
        }

        is_complete = key == :space and is_latching
      }
      :escape => {
        tab.press("escape")
        is_abandoned = true
      }
      else => {
        tab.hide()
        tab.show()
        unseen.append(replace(edit held, []))
        is_abandoned = true
      }
    }

    if is_complete and not is_abandoned {
      dots = dots_of(replace(edit gathered, []))
      if dots == "" { written.add("_ ") } else { written.add("{dots} ") }
    }

    if is_abandoned { gathered.clear() }
    if held.is_empty() { is_abandoned = false }
    expect drawn(tab, ".preview") == dots_of(gathered)
    expect tab.is_visible("{written.words().list().size} of 300")
  }

  expect sheet_cells(tab) == "{written}|"
}

fn dots_of(keys: [HandKey]) -> Text {
  HandKey.all.filter(key => keys.has(key)).map(key => key.dots).join("")
}

test "a finger or the mouse on a drawn key counts as a key that's down, before Escape or after" {
  set_time_limit(240s)
  (is_mouse, is_before) = (each(true, false), each(true, false))
  tab = open_sheet()
  if not is_before { escape_with_l_down(tab) }
  if is_mouse {
    tab.hover("Space")
    tab.pointer_down()
  } else {
    tab.finger_down("Space", 30.0, 20.0)
    tab.finger_move(css(".coach"), 30.0, 20.0)
  }

  if is_before { tab.press("escape") } else { tab.key_up("l") }
  tab.press("d")
  if is_mouse { tab.pointer_up() } else { tab.finger_up() }
  tab.press("f")
  expect sheet_cells(tab) == "1 |"
}

test "the wait for a key outlasts a change of screen or of mode, and a question" {
  is_escape_first = each(true, false)
  (first, second) = each(
    ("Cells and progress", "Read it back"),
    ("One key at a time", "One key at a time"),
    ("Clear", "Cancel"),
  )
  tab = open_sheet()
  tab.key_down("l")
  if is_escape_first { tab.press("escape") }
  for target in [first, second] { tab.click(target) }
  if not is_escape_first { tab.press("escape") }

  // A drawn key opens no menu, so this hides nothing from the page either.
  tab.right_click("Dot 6")
  tab.press("d")
  tab.click(first)
  tab.key_up("l")
  tab.click(second)
  tab.press("f")
  expect sheet_cells(tab) == "1 |"
}

type Blindness = hidden_tab | shortcut | context_menu

test "no release that the page can't see leaves the keys dead, before Escape or after" {
  is_escape_first = each(true, false)
  tab = open_sheet()
  tab.key_down("l")
  if is_escape_first { tab.press("escape") }
  match each(Blindness.all) {
    :hidden_tab => {
      tab.hide()
      tab.show()
    }
    :shortcut => tab.press("meta+b")
    :context_menu => tab.right_click(css(".coach"))
  }

  if not is_escape_first { tab.press("escape") }
  tab.press("f")
  expect sheet_cells(tab) == "1 |"
}

test "nor does a mouse that slides off its key, or a touch that's interrupted" {
  set_time_limit(120s)
  tab = open_sheet()
  if each(true, false) {
    tab.hover("Dot 6")
    tab.pointer_down()
    tab.press("escape")
    tab.point_at(css(".coach"), 30.0, 20.0)
    tab.pointer_up()
  } else {
    tab.finger_down("Dot 6", 30.0, 50.0)
    tab.press("escape")
    tab.cancel_touch()
  }

  tab.press("f")
  expect sheet_cells(tab) == "1 |"
}
