import json
import test_tabs { BrowserTab, css, open_tab, role, wait }
import ./helpers { open_with_saved, printed, store_progress, write }
import ./rules/progress { Progress }

with test_tabs

fn has_notice(tab: BrowserTab) -> Bool {
  tab.is_visible("Your saved progress couldn't be read, so the page is starting afresh.")
}

test "saved progress that can't be read leaves a page that works" {
  tab = open_with_saved(`{"mix_ups": 7}`)
  expect printed(tab) == "abcde"
  tab.click("Cells and progress")
  expect tab.has_text(css("main"), "None so far.")
}

test "the notice outlasts new progress but not the next load, and the old text is kept" {
  saved = each("\{oops", `{"mix_ups": 7}`)
  tab = open_with_saved(saved)
  expect has_notice(tab) and tab.count(role(:alert)) == 1
  write(tab, "abcde")
  word = printed(tab)
  write(tab, word)
  wait(1h)
  tab.click("Cells and progress")
  expect has_notice(tab)
  tab.reload()
  expect not has_notice(tab)
  tab.click("Cells and progress")
  for letter in "abcde".bytes {
    tries = word.bytes.count(byte => byte == letter)
    shown = tab.texts(css(".chart li:nth-child({letter - 'a' + 1}) small")).join("")
    expect shown == (if tries == 0 { "" } else { "{tries} of {tries}" })
  }

  expect tab.stored(:local, "six-keys.progress.unread") == saved
}

test "dismissing the notice gives the keys back to the desk, and it stays away until the next load" {
  tab = open_with_saved("\{oops")
  tab.press_in("Dismiss", "enter")
  expect not has_notice(tab) and tab.is_focused(css("#desk"))
  write(tab, "abcde")
  expect not has_notice(tab)
  tab.reload()
  expect has_notice(tab)
}

test "there's no notice on a first visit, or after erasing" {
  is_unreadable = each(true, false)
  tab = if is_unreadable { open_with_saved("\{oops") } else { open_tab("/") }
  expect has_notice(tab) == is_unreadable
  for target in ["Cells and progress", "Erase my progress", "Erase"] { tab.click(target) }
  expect not has_notice(tab)
  tab.reload()
  expect not has_notice(tab)
  if is_unreadable {
    expect tab.stored(:local, "six-keys.progress") == json.encode(Progress {})
    expect tab.stored(:local, "six-keys.progress.unread") == "\{oops"
  }
}

test "the notice comes if another tab saves progress that this one can't read" {
  tab = open_tab("/")
  store_progress(tab, "\{oops")
  expect has_notice(tab)
}
