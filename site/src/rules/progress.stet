// What the page remembers about the learner: how each cell has gone, and which ones get confused.
import json { Json }
import ./attempt { Outcome }
import ./cell { Cell }
import ./lesson { Direction, Lesson }
import ./mistake { Slip }

pub const pass_percent = 85
pub const clean_tries_to_clear = 3

pub data Tally is Json { clean: Size = 0, tries: Size = 0 }

pub fn Tally.is_shaky(self) -> Bool { @clean * 100 < @tries * pass_percent }

// A slip that's been made `times` times. It's open until its cell has been right `owed` more
// times in a row.
pub data MixUp is Json { slip: Slip, times: Size, owed: Size }

pub data Progress is Json {
  tallies: Map<Cell, Tally> = Map(),
  mix_ups: List<MixUp> = [],
  best_scores: Map<(Lesson, Direction), Int> = Map(),
  furthest: Lesson = :a_to_e,
}

pub spec fn Progress.is_open(self, slip: Slip) -> Bool {
  any mix_up in @mix_ups { mix_up.slip == slip and mix_up.owed > 0 }
}

pub fn Progress.record(edit self, lesson: Lesson, outcome: Outcome) {
  // Every mistake but a space's is an open mix-up afterward, so it steers the next line.
  claim every slip in outcome.slips { slip.kind == :spacing or @is_open(slip) }
  claim identical(@best_scores, old @best_scores)

  if lesson.includes(@furthest) { @furthest = lesson }
  cells = outcome.glyph.cells()
  for cell in cells {
    edit tally = @tallies.get_or_insert(cell, Tally {})
    tally.tries += 1
    if not outcome.missed.has(cell) { tally.clean += 1 }
  }

  // A missed cell needn't be the character's own, as when a number's second digit is misread.
  for edit mix_up in @mix_ups {
    if mix_up.owed == 0 { continue }
    if outcome.missed.has(mix_up.slip.wanted) {
      mix_up.owed = clean_tries_to_clear
    } else if cells.has(mix_up.slip.wanted) {
      mix_up.owed -= 1
    }
  }

  for slip in outcome.slips { @add_slip(slip) }
}

fn Progress.add_slip(edit self, slip: Slip) {
  // A missed or a stray space says nothing about which cells look alike.
  if slip.kind == :spacing { return }

  if @mix_ups.find_where(known => known.slip == slip) is some(at) {
    @mix_ups[at].times += 1
    @mix_ups[at].owed = clean_tries_to_clear
  } else {
    @mix_ups.push(MixUp { slip, times: 1, owed: clean_tries_to_clear })
  }
}

// The slips of the open mix-ups, with the most frequent first.
pub fn Progress.troubles(self) -> List<Slip> {
  claim every mix_up in @mix_ups { mix_up.owed == 0 or result.has(mix_up.slip) }
  claim every slip in result { @is_open(slip) }

  open = @mix_ups.filter(mix_up => mix_up.owed > 0)
  open.sorted_by(mix_up => -mix_up.times).map(mix_up => mix_up.slip)
}

pub fn Progress.add_score(edit self, lesson: Lesson, direction: Direction, percent: Int) {
  // A pass takes 85%, is for just that lesson and direction, and is never taken away.
  claim every other: Lesson {
    every way: Direction {
      earns = other == lesson and way == direction and percent >= 85
      @has_passed(other, way) == (earns or (old self).has_passed(other, way))
    }
  }

  @best_scores[(lesson, direction)] = max(percent, @best_scores.get((lesson, direction)) else 0)
}

pub fn Progress.has_passed(self, lesson: Lesson, direction: Direction) -> Bool {
  @best_scores.get((lesson, direction)) is some(best) and best >= pass_percent
}
