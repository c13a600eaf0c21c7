// Lengths of time as a chart gives them, and times as a plan prints them.

import unicode

// A length of time, or a time since the show began. The bound, 136 years, keeps sums in range.
pub type Seconds = Int where 0 <= it <= last_second

pub const last_second = 0xffff_ffff

const units: [(u8, Seconds)] = [('h', 3600), ('m', 60), ('s', 1)]

// Reads a length such as 45s, 8m or 1h5m30s. It refuses 7:30, which could be a time of day.
pub fn parse_length(text: Str) -> Seconds? {
  if text.is_empty() { return none }

  var rest = text.bytes, total: Seconds = 0
  for (letter, seconds) in units {
    (digits, some(after)) = rest.cut(letter) else continue
    count = try Seconds.of(try digits.parse_digits(10))
    total = try Seconds.of(total + try count.checked_mul(seconds))
    rest = after
  }

  if rest.is_empty() { total } else { none }
}

const unit_words: [Str] = [
  "h", "hr", "hrs", "hour", "hours", "m", "min", "mins", "minute", "minutes", "s",
]

// Looks for anything like "8m" or "8 min", in text that has only lower case and plain spaces.
pub fn mentions_length(text: Str) -> Bool {
  for (at, char) in unicode.char_indices(text) {
    if not unicode.is_digit(char) { continue }

    after_digit = text[at + char.utf8_size()..].trim_start()
    (word, rest) = unicode.split_prefix_where(after_digit, next => unicode.is_letter(next))
    runs_on = rest.chars.first() is some(next) and unicode.is_digit(next)
    if unit_words.has(word) and not runs_on { return true }
  }

  false
}

// Writes a time as a stopwatch shows it: 4:05, or 1:04:05 after the first hour.
pub fn stopwatch(time: Int) -> Text {
  require time >= 0

  seconds = (time % 60).zero_pad(2)
  if time < 3600 { return "{time / 60}:{seconds}" }
  "{time / 3600}:{(time / 60 % 60).zero_pad(2)}:{seconds}"
}
