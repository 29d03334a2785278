import ./braille { Glyph, translate }
import ./cell { Cell, blank }
import ./mistake { Slip }
import ./sheet { Entry }
import ./symbol { parse }

// The cell with these dots, named as braille teachers do: dots(145) is d.
pub fn dots(numbers: Int) -> Cell {
  if numbers == 0 { blank } else { dots(numbers / 10).plus(Cell.of_dot(numbers % 10)) }
}

pub fn glyphs(text: Str) -> List<Glyph> { translate(parse(text) else panic("can't be brailled")) }

// The slip of chording `given` in place of the first cell of `wanted`.
pub fn slip(wanted: Str, given: Str) -> Slip {
  glyph = glyphs(wanted)[0]
  mistake.in_writing(glyph, glyph.cells()[0], glyphs(given)[0].symbol.cell())
}

// Entries by their dots, with _ for a blank cell and / for a row's end, as in "6 1 _ 12 /".
pub fn entries(script: Str) -> List<Entry> {
  script.words().list().map(word => match word {
    "/" => Entry.row_end
    "_" => Entry.cell(blank)
    else => Entry.cell(dots(word.to_int() else panic("not dots")))
  })
}

// Every text of up to five of these characters, as the page would tidy it.
pub fn short_texts() -> List<Text> {
  var all = List<Text>(), longest: List<Text> = [""]
  for _ in 0..5 {
    longest = longest.flat_map(text => "Aak1.- ".chars.list().map(char => "{text}{char}"))
    all.append(longest)
  }

  all.filter(text => text == text.words().list().join(" "))
}
