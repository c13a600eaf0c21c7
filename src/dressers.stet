// What a dresser can be called, and how one is found by name.

import unicode
import ./names { key_of }
import ./show { Dresser, Show, Wing }

// Matches a name as the crew lines do, and returns it as they write it.
pub fn find(show: Show, typed: Str) -> Dresser? {
  crew = try show.crew
  key = key_of(typed)
  for wing in Wing.all {
    for name in crew.in_wing(wing) {
      if key_of(name) == key { return Dresser { name, wing } }
    }
  }

  none
}

// Whatever is taken for a name is given jobs, so it mustn't be a remark, nobody or two people.
pub fn is_valid_name(name: Str) -> Bool {
  key = key_of(name)
  words = unicode.split_where(key, char => divides_name(char))
  starts_with_letter(key)
    and words.all(word => has_only_letters_and_digits(word))
    and not words.any(word => word is "none" | "nobody" | "and")
}

fn divides_name(char: Char) -> Bool {
  char is ' ' | '.' | '-' | '\u{2010}' | '\u{2011}' | '\'' | '‘' | '’'
}

fn starts_with_letter(text: Str) -> Bool {
  text.chars.first() is some(char) and unicode.is_letter(char)
}

// An accent counts as part of the letter before it.
fn has_only_letters_and_digits(word: Str) -> Bool {
  var follows_letter = false
  for char in word.chars {
    if follows_letter and unicode.category(char) is :nonspacing_mark | :spacing_mark { continue }
    follows_letter = unicode.is_letter(char)
    if not follows_letter and not unicode.is_digit(char) { return false }
  }

  true
}
