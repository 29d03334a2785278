// A braille cell, and the ways in which one pattern of dots can be moved to make another.
//
//     1 4
//     2 5
//     3 6
import json { Json }

const unicode_blank = 0x2800

pub type Dot = Int where 1 <= it <= 6

pub const all_dots: List<Dot> = [1, 2, 3, 4, 5, 6]

// Dot n is bit n - 1, as it is in Unicode's braille patterns.
type Bits = u8 where it < 64

pub type Cell { bits: Bits }
pub Cell is Json

pub const blank = Cell { bits: 0 }

pub fn Cell.from_unicode(pattern: Char) -> Cell {
  require '\u{2800}' <= pattern <= '⠿'

  Cell { bits: u8(Int(pattern) - unicode_blank) }
}

pub fn Cell.unicode(self) -> Char { Char(unicode_blank + Int(@bits)) }

pub fn Cell.of_dot(dot: Dot) -> Cell {
  claim every other: Dot { result.has(other) == (other == dot) }

  Cell { bits: u8(1) << (dot - 1) }
}

pub fn Cell.has(self, dot: Dot) -> Bool { ((@bits >> (dot - 1)) & 1) == 1 }

pub fn Cell.dots(self) -> List<Dot> { all_dots.filter(dot => @has(dot)) }

pub fn Cell.plus(self, other: Cell) -> Cell {
  claim every dot: Dot { result.has(dot) == (@has(dot) or other.has(dot)) }

  Cell { bits: @bits | other.bits }
}

pub fn Cell.minus(self, other: Cell) -> Cell {
  claim every dot: Dot { result.has(dot) == (@has(dot) and not other.has(dot)) }

  Cell { bits: @bits & ~other.bits }
}

pub fn Cell.is_within(self, other: Cell) -> Bool {
  claim result == every dot in all_dots { other.has(dot) or not @has(dot) }

  @minus(other) == blank
}

// The left and right columns change places.
pub fn Cell.mirrored(self) -> Cell {
  claim every left in 1..=3 {
    result.has(left) == @has(left + 3) and result.has(left + 3) == @has(left)
  }

  Cell { bits: (@bits >> 3) | ((@bits & 0b000_111) << 3) }
}

// The top and bottom rows change places.
pub fn Cell.flipped(self) -> Cell {
  Cell { bits: ((@bits & 0b001_001) << 2) | (@bits & 0b010_010) | ((@bits & 0b100_100) >> 2) }
}

// The same shape a row further down, or none if a dot would fall out of the cell.
pub fn Cell.lowered(self) -> Cell? {
  if @has(3) or @has(6) { return none }
  Cell { bits: @bits << 1 }
}

// How many rows down this shape has to move to become the other. Upward is negative.
pub fn Cell.rows_to(self, other: Cell) -> Int? {
  if self == other { return 0 }
  if @lowered() == other { return 1 }
  if other.lowered() == self { return -1 }
  if @lowered()?.lowered() == other { return 2 }
  if other.lowered()?.lowered() == self { return -2 }
  none
}
