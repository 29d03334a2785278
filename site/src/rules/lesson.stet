// The course, from five letters up to short messages.
import json { Json }
import ./braille { Glyph, is_signed, translate }
import ./cell { Cell }
import ./symbol { parse }
import ./texts

pub table Direction | title: Str {
  writing           | "Write"
  reading           | "Read"
}

pub Direction is Json

// A round has the opening line, which shows the lesson's new cells, and then `length` more.
pub table Lesson | title: Str       | opening: Str     | length: Int {
  a_to_e         | "Letters a to e" | "abcde"          | 6
  f_to_j         | "Letters f to j" | "fghij"          | 7
  k_to_o         | "Letters k to o" | "klmno"          | 7
  p_to_t         | "Letters p to t" | "pqrst"          | 7
  u_to_z         | "Letters u to z" | "uvxyzw"         | 7
  capitals       | "Capitals"       | "Dad"            | 6
  numbers        | "Numbers"        | "1234567890"     | 6
  punctuation    | "Punctuation"    | "a,d.f!h?c:c-a'" | 6
  messages       | "Short messages" | "Hi! It's 9am."  | 3
}

pub Lesson is Json

pub table tip(lesson: Lesson) -> Str {
  :a_to_e      => "A cell has six dots: 1, 2, 3 down the left, and 4, 5, 6 down the right. These five letters all begin with dot 1."
  :f_to_j      => "Three pairs of letters are mirror images: d and f, e and i, h and j. Like a hill, i climbs and e descends."
  :k_to_o      => "You know these shapes already. Add dot 3 to a, b, c, d and e, and they become k, l, m, n and o."
  :p_to_t      => "It's dot 3 again. Add it to f, g, h, i and j, and they become p, q, r, s and t."
  :u_to_z      => "Add dots 3 and 6 to the first five letters for u, v, x, y and z. The odd one out is w, which mirrors r."
  :capitals    => "There are no capital shapes. Each capital letter has the capital sign, dot 6, in a cell just before it."
  :numbers     => "After the number sign, dots 3-4-5-6, the letters a to j are the digits 1 to 0. One sign covers a whole number."
  :punctuation => "Each mark is a letter moved down, so mind the rows. The warm-up puts every mark after the letter it comes from. A period or a comma inside a number doesn't end it, so 1.5 and 1,000 take one number sign. A colon ends a number, so 8:15 takes two."
  :messages    => "A space, a colon or a hyphen ends a number. So does the letter sign, dots 5-6, which a to j need just after a digit."
}

// A word, a phrase or a message to practice.
pub type Line { pub readonly text: Text, pub readonly glyphs: List<Glyph> }
  claim is_signed(@glyphs)

pub fn Line.new(text: Str) -> Line {
  claim result.text == text and parse(text) == result.glyphs.map(glyph => glyph.symbol)

  Line { text, glyphs: translate(parse(text) else panic("a lesson's text can't be brailled")) }
}

pub fn Line.has(self, cell: Cell) -> Bool {
  claim result == any glyph in @glyphs { glyph.cells().has(cell) }

  @glyphs.any(glyph => glyph.symbol.cell() == cell or glyph.sign?.cell() == cell)
}

pub fn Lesson.lines(self) -> List<Line> { texts.of(self).map(text => Line(text)) }

pub fn Lesson.lines_so_far(self) -> List<Line> {
  Lesson.all.filter(other => @includes(other)).flat_map(other => other.lines())
}

pub fn Lesson.number(self) -> Int { Int(self) + 1 }

pub fn Lesson.next(self) -> Lesson? { Lesson.all.get(Int(self) + 1) }

pub fn Lesson.includes(self, other: Lesson) -> Bool { Int(other) <= Int(self) }
