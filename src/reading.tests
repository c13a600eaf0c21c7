// Helpers for the tests of reading a chart. A test gives just the lines that it's about, and these
// put the settings above them. It marks the line that it expects to be refused with "<- here".

import ./chart
import ./mistakes { Mistake, Problem }
import ./show { Show }

const settings = "packs: 2\nchange: 1m\ncross: 45s\n"

pub const here = " <- here"

pub fn show_of(lines: [u8]) -> Show { chart.parse(concat([settings, lines])) }

// The number that the chart gives the last of these lines.
pub fn last_line_of(lines: [u8]) -> Int {
  concat([settings, lines]).count(byte => byte == '\n') + 1
}

pub fn expect_refused(marked: [u8]) { _ = mistake_at_mark(marked) }

pub fn problem_in(marked: [u8]) -> Problem {
  :at_line(_, problem) = mistake_at_mark(marked) else panic("a marked mistake has a line")
  problem
}

// What the author is told, after the line's number.
pub fn message_for(marked: [u8]) -> Text {
  mistake_at_mark(marked).message().cut_text(": ").1 else panic("a marked mistake has a line")
}

fn mistake_at_mark(marked: [u8]) -> Mistake {
  (above, some(below)) = marked.cut_bytes(here) else panic("no line is marked")
  _ = show_of(concat([above, below])) catch mistake {
    expect mistake.message().starts_with("line {last_line_of(above)}: ")
    return mistake
  }

  panic("the chart wasn't refused")
}

// Generated text is made of pieces, each of which is a case in a table.
pub trait Typed { text(self) -> Str }

pub fn typed<T: Typed>(pieces: [T]) -> Text { pieces.map(piece => piece.text()).join("") }

pub table Blank | typed: Str {
  space         | " "
  no_break      | "\u{a0}"
  thin          | "\u{2009}"
  wide          | "\u{3000}"
}

pub Blank is Typed {
  fn text(self) -> Str { @typed }
}

pub table Unseen | typed: Str {
  zero_width     | "\u{200b}"
  joiner         | "\u{2060}"
  soft_break     | "\u{ad}"
  file_mark      | "\u{feff}"
}

pub Unseen is Typed {
  fn text(self) -> Str { @typed }
}
