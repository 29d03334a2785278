// Steps and questions that the page tests share.
import test_tabs { BrowserTab, css, wait }

// The dots that a drawing shows as raised, as in "145", going by where its circles are.
pub fn drawn(tab: BrowserTab, selector: Str) -> Text {
  var numbers = ""
  for i, (x, y) in [(11, 12), (11, 30), (11, 48), (29, 12), (29, 30), (29, 48)] {
    raised = tab.count(css("{selector} .raised circle[cx='{x}'][cy='{y}']"))
    numbers.add("{i + 1}".repeat(raised))
  }

  numbers
}

// Presses the keys together, lets them go, and pauses as a learner would.
pub fn chord(tab: BrowserTab, keys: Str, pause: Duration = 1s) {
  for key in keys.chars { tab.key_down("{key}") }
  for key in keys.chars { tab.key_up("{key}") }
  wait(pause)
}

// These are worked out by hand, and share nothing with the page's own tables.
const letter_keys = "f fd fj fjk fk fdj fdjk fdk dj djk"

// Writes small letters from a to j.
pub fn write(tab: BrowserTab, word: Str) {
  for letter in word.bytes { chord(tab, letter_keys.split(' ').list()[letter - 'a']) }
}

// The print that's on the line, without its spaces.
pub fn printed(tab: BrowserTab) -> Text { tab.texts(css(".line .print")).join("") }

pub fn done_count(tab: BrowserTab) -> Int { tab.count(css(".line .done")) }

pub fn coach_says(tab: BrowserTab) -> List<Text> { tab.texts(css(".coach h3, .coach p")) }
