// The round that's being practiced, and the progress that it adds to.
import json { Json }
import storage
import ../rules/attempt { Outcome, Stroke }
import ../rules/lesson { Direction, Lesson }
import ../rules/progress { Progress }
import ../rules/round { Round }
import ../rules/symbol { Symbol }

data Bookmark is Json { lesson: Lesson = :a_to_e, direction: Direction = :writing }

live bookmark = storage.slot("six-keys.bookmark", Bookmark {})
live saved = storage.slot("six-keys.progress", Progress {})
pub live progress = @saved.value

// The next save makes the slot readable again, but the warning stays until it's dismissed.
pub var warns_of_unread_progress = false

task warn_of_unread_progress {
  run while @saved.is_unreadable

  @warns_of_unread_progress = true
}

pub var round = Round(@bookmark.value.lesson, @bookmark.value.direction, @progress, roll())

// The drawn Shift key lasts for one answer, and never into another round.
pub var is_shifted = false

pub live next_step: (Lesson, Direction)? = if @round.is_review {
  (@bookmark.value.lesson, @bookmark.value.direction)
} else {
  @round.next_step(@progress)
}

fn roll() -> Size { Random.below(1_000_000) }

pub fn start(lesson: Lesson, direction: Direction) {
  @bookmark.set(Bookmark { lesson, direction })
  begin(Round(lesson, direction, @progress, roll()))
}

pub fn review(direction: Direction) { begin(Round.review(direction, @progress, roll())) }

fn begin(take next: Round) {
  @round = next
  @is_shifted = false
}

pub fn dismiss_warning() { @warns_of_unread_progress = false }

pub fn erase_progress() {
  // A slot sets unreadable text aside only for a value that differs from its default.
  if @saved.is_unreadable { @saved.set(Progress { furthest: :messages }) }
  @saved.set(Progress {})
  dismiss_warning()
}

pub fn write(stroke: Stroke) {
  if @round.attempt.write(stroke) is some(outcome) { settle(outcome) }
}

pub fn toggle_shift() { @is_shifted = not @is_shifted }

pub fn answer(symbol: Symbol) {
  @is_shifted = false
  if @round.attempt.answer(symbol) is some(outcome) { settle(outcome) }
}

pub fn show_hint() { @round.attempt.show() }

// Returns true if it's time to go on from the results.
pub fn press_enter() -> Bool { @round.press_enter() }

fn settle(outcome: Outcome) {
  (lesson, direction) = (@round.lesson, @round.direction)
  if not @round.is_warming_up { @saved.change(it => it.record(lesson, outcome)) }
  @round.advance(@progress, roll())

  if @round.is_over() and not @round.is_review {
    percent = @round.score().percent()
    @saved.change(it => it.add_score(lesson, direction, percent))
  }
}
