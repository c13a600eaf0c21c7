// Tells what kind of line a line of a chart is, from that line alone.

import unicode
import ./mistakes { Problem }
import ./names { key_of }

// A row's cells are the text between one | and the next.
pub type Line =
  | left_out  // a blank line or a comment
  | setting(Str)
  | headings(cells: List<Str>)
  | actor(name: Str, cells: List<Str>)

pub fn parse(bytes: [u8]) -> Line {
  // A line that's left out needn't be UTF-8.
  text = bytes.utf8_lossy()

  // An editor would show two lines here, and the second mustn't be skipped as part of a comment.
  if text.trim().chars.any(char => is_line_break(char)) { fail Problem.line_break }

  // A row that begins with # could be a comment or an actor. Only a second # or a digit says which.
  if row_after_hash(text) is some(rest) {
    if rest.starts_with("#") { return :left_out }
    if not starts_with_digit(rest) { fail Problem.doubtful_row }
  } else if is_blank_or_comment(text) {
    return :left_out
  }

  line = bytes.trim_end().utf8() else fail Problem.not_utf8
  if line.has('\t') { fail Problem.tab }
  if line.chars.any(char => char.is_unsafe_to_print()) { fail Problem.control_character }

  (name, some(rest)) = line.cut('|') else return :setting(line)
  inside = rest.strip_suffix("|") else fail Problem.unclosed_row
  cells = inside.split('|').list()
  if key_of(name) is "" | "scene" { :headings(cells) } else { :actor(unicode.trim(name), cells) }
}

fn is_line_break(char: Char) -> Bool {
  char is '\r' | '\u{b}' | '\u{c}' | '\u{85}' | '\u{2028}' | '\u{2029}'
}

// A comment's # stands alone.
fn is_blank_or_comment(line: Str) -> Bool {
  first_word = line.words().first() else return true
  first_word.bytes.all(byte => byte == '#')
}

fn starts_with_digit(text: Str) -> Bool {
  text.chars.first() is some(char) and unicode.is_digit(char)
}

// The rest of a line that begins with # and ends with |.
fn row_after_hash(line: Str) -> Str? {
  trimmed = unicode.trim(line)
  if trimmed.ends_with("|") { trimmed.strip_prefix("#") } else { none }
}
