import test_tabs { BrowserTab, css, open_tab, wait }
import ./helpers { chord, coach_says, done_count, drawn, leave_window_and_return, printed, write }
import ./rules/cell { Dot, all_dots }

with test_tabs

test "a chord is written only when its last key comes up" {
  tab = open_tab("/")
  write(tab, "abc")
  for key in ["f", "j", "k"] { tab.key_down(key) }
  tab.key_repeat("k")
  for key in ["j", "f"] { tab.key_up(key) }
  expect done_count(tab) == 3
  tab.key_up("k")
  expect done_count(tab) == 4
  expect drawn(tab, ".character:nth-child(4) .embossed") == "145"
}

// Each of these moves the key for that dot: down if it's up, and otherwise up. There are too few to
// finish the warm-up.
type Moves = List<Dot> where it.size <= 14

test "however the keys overlap, a cell comes only when all are up, and has every dot" (
  moves: Moves,
) {
  set_time_limit(120s)
  tab = open_tab("/")
  write(tab, "a")
  var held = List<Int>(), gathered = "", given = "", done = 1

  // The last moves let go of whatever is still down.
  for dot in moves + all_dots.filter(dot => moves.count(it => it == dot) % 2 == 1) {
    key = "fdsjkl"[dot - 1..dot]
    if held.has(dot) {
      tab.key_up(key)
      held.retain(other => other != dot)
    } else {
      tab.key_down(key)
      held.push(dot)
      gathered =
        ["1", "2", "3", "4", "5", "6"].filter(it => it == "{dot}" or gathered.contains(it)).join("")
    }

    if held.is_empty() {
      is_right = gathered == ["1", "12", "14", "145", "15"][done]
      if is_right { done += 1 }
      given = if is_right { "" } else { gathered }
      gathered = ""
      wait(1s)
    }

    expect (drawn(tab, ".preview"), drawn(tab, ".given"), done_count(tab))
      == (gathered, given, done)
  }
}

test "a chord that's shared by the keyboard and a mouse or a finger waits for both" {
  (is_mouse, is_key_first) = (each(true, false), each(true, false))
  tab = open_tab("/")
  write(tab, "a")
  tab.key_down("f")
  if is_mouse { tab.click("Dot 2") } else { tab.finger_down("Dot 2", 30.0, 50.0) }

  for is_key in [is_key_first, not is_key_first] {
    expect drawn(tab, ".preview") == "12" and done_count(tab) == 1
    if is_key { tab.key_up("f") } else if is_mouse { tab.click("Release") } else { tab.finger_up() }
  }

  expect done_count(tab) == 2
}

test "the warm-up shows its dots, and the words after it don't" {
  tab = open_tab("/")
  expect printed(tab) == "abcde" and drawn(tab, ".character:nth-child(5)") == "15"
  write(tab, "abcde")
  expect tab.texts(css(".margin p")) == ["Line 1 of 6", "✓ abcde"]
  expect drawn(tab, ".line") == ""
}

type Interruption =
  | escape
  | ctrl
  | alt
  | meta
  | hidden_tab
  | lost_focus
  | other_screen
  | mode_switch

test "a chord that's interrupted writes nothing, and doesn't spoil the next" {
  tab = open_tab("/")
  tab.key_down("f")
  tab.key_down("l")
  match each(Interruption.all) {
    :escape => {
      tab.press("escape")
      tab.key_up("l")
    }
    :ctrl => tab.press("ctrl+b")
    :alt => tab.press("alt+b")
    :meta => tab.press("meta+b")
    :hidden_tab => {
      tab.hide()
      tab.show()
    }
    :lost_focus => leave_window_and_return(tab)
    :other_screen => for screen in ["Cells and progress", "Practice"] { tab.click(screen) }
    :mode_switch => for _ in 0..2 { tab.click("One key at a time") }
  }

  // Except after Escape, the page never hears that L came up.
  tab.key_repeat("f")
  tab.key_up("f")
  expect done_count(tab) == 0
  chord(tab, "1")
  expect done_count(tab) == 1
}

test "shortcuts, and keys on another screen, write nothing" {
  tab = open_tab("/")
  tab.press("ctrl+f")
  tab.click("Cells and progress")
  chord(tab, "1")
  tab.click("Practice")
  expect done_count(tab) == 0
}

test "the keys and the small cell show the chord so far" {
  tab = open_tab("/")
  expect tab.texts(css(".key")) == ["3 S", "2 D", "1 F", "Space", "4 J", "5 K", "6 L"]
  for key in ["s", "l"] { tab.key_down(key) }
  expect tab.texts(css(".key.down b")) == ["3", "6"] and drawn(tab, ".preview") == "36"
}

test "a mouse latches keys down until they're released together" {
  tab = open_tab("/")
  for target in ["Dot 1", "Dot 4", "Dot 4"] { tab.click(target) }
  expect done_count(tab) == 0
  tab.click("Release")
  expect done_count(tab) == 1 and tab.is_visible("Space")
}

test "one key at a time works on the keyboard, and is remembered" {
  tab = open_tab("/")
  tab.press_in("One key at a time", "space")
  tab.reload()
  for key in ["f", "space", "f", "d"] { tab.press(key) }
  expect done_count(tab) == 1
  tab.press("space")
  expect done_count(tab) == 2
}

test "fingers make a chord on a touch screen, unless the touch is interrupted" {
  tab = open_tab("/")
  tab.finger_down("Dot 1", 30.0, 50.0)
  tab.cancel_touch()
  expect done_count(tab) == 0
  tab.tap("Dot 1")
  tab.finger_down("Dot 1", 30.0, 50.0, finger: 1)
  tab.finger_down("Dot 2", 30.0, 50.0, finger: 2)
  tab.finger_up(finger: 1)
  expect done_count(tab) == 1
  tab.finger_up(finger: 2)
  expect done_count(tab) == 2
}

test "a finger on a touch screen can be late too" {
  (gap, title) = each((100ms, "Late finger"), (1s, "Incomplete cell"))
  tab = open_tab("/")
  write(tab, "a")
  tab.tap("Dot 1")
  wait(gap)
  tab.tap("Dot 2")
  expect coach_says(tab)[0] == title and done_count(tab) == 1
}

test "other keys and the right mouse button neither add a dot nor end a chord" {
  tab = open_tab("/")
  tab.key_down("f")
  for key in "abceghimnopqrtuvwxyz;1".chars { tab.press("{key}") }
  tab.right_click("Dot 6")
  expect drawn(tab, ".preview") == "1" and done_count(tab) == 0
  tab.key_up("f")
  expect done_count(tab) == 1
}

test "wherever the mouse has clicked, the space bar and Enter still reach the desk" {
  target = each(
    css("h1"),
    css("h2"),
    css(".tip"),
    css(".line"),
    css(".speech"),
    css(".preview"),
    css("label"),
    "One key at a time",
    "Practice",
    "Write",
    "Space",
  )
  tab = open_tab("/")
  write(tab, "abcde")
  write(tab, printed(tab)[..1])
  tab.focus("Read")
  tab.click(target)
  tab.press("enter")
  expect tab.count(css(".line .cell.guide")) == 1
  tab.click(target)
  tab.press("space")
  expect coach_says(tab) == ["Spacing", "There's no space here."]
}

test "a control that's reached by the keyboard keeps the focus and its keys" {
  tab = open_tab("/")
  tab.press_in("One key at a time", "space")
  expect tab.is_checked("One key at a time") and tab.is_focused("One key at a time")
  tab.press_in("Practice", "right")
  tab.press("left")
  expect tab.is_focused("Practice")
}

fn slide_mouse(tab: BrowserTab, from: Str, to: Str) {
  tab.hover(from)
  tab.pointer_down()
  tab.point_at(to, 20.0, 20.0)
  tab.pointer_up()
}

test "a drag from the paper that ends over the space bar writes nothing" {
  tab = open_tab("/")
  write(tab, "a")
  slide_mouse(tab, css(".speech"), "Space")
  expect coach_says(tab)[0] == "For “b”, press dots 1-2 D F"
}

test "the mouse works a key exactly when it goes down and comes up on that key" {
  set_time_limit(120s)
  tab = open_tab("/")
  places: List<(Text, Text)> = [(css(".tip"), ""), ("Dot 1", "1"), ("Dot 2", "2")]
  for (from, _) in places {
    for (to, dot) in places {
      slide_mouse(tab, from, to)
      expect (from, to, drawn(tab, ".preview")) == (from, to, if from == to { dot } else { "" })
      tab.press("escape")
    }
  }

  // A press that slid away isn't saved up for a later release.
  slide_mouse(tab, "Dot 1", css(".tip"))
  slide_mouse(tab, css("h2"), "Dot 1")
  expect drawn(tab, ".preview") == ""
}
