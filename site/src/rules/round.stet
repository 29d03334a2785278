// A round is a few lines from one lesson. Each is chosen when its turn comes, so that it can answer
// a mistake in the line before.
import ./attempt { Attempt, Outcome }
import ./cell { Cell }
import ./choice { choose }
import ./lesson { Direction, Lesson, Line }
import ./mistake { Slip }
import ./progress { Progress, pass_percent }

// People end a line with Enter out of habit, and by then the next line or the results are showing.
type LineEnd = not_reached | before_enter | after_enter

pub type Round {
  pub readonly lesson: Lesson,
  pub readonly direction: Direction,
  pub readonly is_review: Bool = false,
  pub readonly length: Int,

  // The warm-up shows its answers, and isn't one of the lines that count.
  pub readonly is_warming_up: Bool = false,
  pub attempt: Attempt = Attempt([]),
  pub readonly reason: Slip? = none,
  pub readonly previous: List<Outcome> = [],
  pub readonly finished: List<List<Outcome>> = [],
  unused: List<Line>,
  line_end: LineEnd = :not_reached,
}

const review_length = 6

// Whether the line on the desk is one of those on offer, and was chosen for an open mix-up if any
// of them could be, with both its cells if any has both. The rest are still on offer.
spec fn Round.is_dealt_from(self, offer: [Line], progress: Progress) -> Bool {
  can_help = any mix_up in progress.mix_ups {
    mix_up.owed > 0 and any line in offer { line.has(mix_up.slip.wanted) }
  }

  helps = @reason is some(reason)
    and progress.is_open(reason)
    and @shows(reason.wanted)
    and (@shows(reason.given)
      or every line in offer { not (line.has(reason.wanted) and line.has(reason.given)) })

  is_offered = any line in offer {
    @attempt.glyphs == line.glyphs and @unused == offer.filter(other => other.text != line.text)
  }

  is_offered and @attempt.done.is_empty() and (if can_help { helps } else { @reason is none })
}

spec fn Round.shows(self, cell: Cell) -> Bool {
  any glyph in @attempt.glyphs { glyph.cells().has(cell) }
}

pub fn Round.new(lesson: Lesson, direction: Direction, progress: Progress, roll: Size) -> Round {
  claim if result.is_warming_up {
    result.unused == lesson.lines()
  } else {
    result.is_dealt_from(lesson.lines(), progress)
  }

  claim not result.will_pass_over_enter()

  var round = Round { lesson, direction, length: lesson.length, unused: lesson.lines() }
  if progress.has_passed(lesson, direction) {
    round.deal(progress, roll)
  } else {
    round.is_warming_up = true
    round.attempt = Attempt(Line(lesson.opening).glyphs)
  }

  round
}

// A review draws on every lesson up to the furthest that's been practiced.
pub fn Round.review(direction: Direction, progress: Progress, roll: Size) -> Round {
  claim result.is_dealt_from(progress.furthest.lines_so_far(), progress)
  claim not result.will_pass_over_enter()

  lesson = progress.furthest
  unused = lesson.lines_so_far()
  var round = Round { lesson, direction, is_review: true, length: review_length, unused }
  round.deal(progress, roll)
  round
}

pub fn Round.is_over(self) -> Bool { @finished.size >= @length }

// Goes on to the next line, if this one is finished.
pub fn Round.advance(edit self, progress: Progress, roll: Size) {
  claim if not (old @attempt).is_finished() {
    identical(self, old self)
  } else {
    @is_over() or @is_dealt_from(old @unused, progress)
  }

  // Whichever line it was, the Enter that follows it is passed over.
  claim if (old @attempt).is_finished() and not (old self).is_over() { @will_pass_over_enter() }

  if @is_over() or not @attempt.is_finished() { return }
  @previous = @attempt.done
  if not @is_warming_up { @finished.push(@previous) }
  @is_warming_up = false
  @line_end = :before_enter
  if not @is_over() { @deal(progress, roll) }
}

fn Round.is_between_lines(self) -> Bool { @is_over() or @attempt.is_untouched() }

fn Round.will_pass_over_enter(self) -> Bool { @line_end == :before_enter and @is_between_lines() }

pub fn Round.has_passed_over_enter(self) -> Bool {
  @line_end == :after_enter and @is_between_lines()
}

// Enter shows a hint, unless it's the first since a line was finished. Returns true if it's time to
// go on from the results.
pub fn Round.press_enter(edit self) -> Bool {
  // One that's passed over shows nothing, changes nothing that's scored, and leaves the results up.
  claim if (old self).will_pass_over_enter() {
    not result and identical(self, Round { ..old self, line_end: :after_enter })
  } else {
    result == @is_over() and (result or @attempt.is_shown)
  }

  // No more than one is passed over, and none once the next line is under way.
  claim not @will_pass_over_enter()
  claim if not @is_over() and not (old @attempt).is_untouched() { @attempt.is_shown }

  if @will_pass_over_enter() {
    @line_end = :after_enter
    return false
  }

  if not @is_over() { @attempt.show() }
  @is_over()
}

fn Round.deal(edit self, progress: Progress, roll: Size) {
  claim @is_dealt_from(old @unused, progress)

  next = choose(@unused, progress.troubles(), roll) else panic("the lesson has too few lines")
  @unused.retain(line => line.text != next.line.text)
  @attempt = Attempt(next.line.glyphs)
  @reason = next.reason
}

pub fn Round.slips(self) -> List<Slip> {
  @finished.flat_map(line => line.flat_map(outcome => outcome.slips))
}

// How many characters were right at the first try, without a hint.
pub data Score { clean: Size, total: Size }

pub fn Score.percent(self) -> Int {
  // Rounding never turns a near miss into a pass, or a pass into a miss.
  claim (result >= 85) == (@total > 0 and @clean * 100 >= @total * 85)

  if @total == 0 { 0 } else { @clean * 100 / @total }
}

pub fn Score.is_pass(self) -> Bool {
  claim result == (@total > 0 and @clean * 100 >= @total * 85)

  @percent() >= pass_percent
}

pub fn Round.score(self) -> Score {
  outcomes = @finished.flat_map(line => line)
  Score { clean: outcomes.count(outcome => outcome.is_clean()), total: outcomes.size }
}

// What to practice after this round, or none at the end of the course.
pub fn Round.next_step(self, progress: Progress) -> (Lesson, Direction)? {
  if not @score().is_pass() { return (@lesson, @direction) }
  for direction in Direction.all {
    if direction != @direction and not progress.has_passed(@lesson, direction) {
      return (@lesson, direction)
    }
  }

  (try @lesson.next(), Direction.writing)
}
