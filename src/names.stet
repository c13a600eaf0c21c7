// How the names of actors, dressers and scenes are matched.

import unicode

// Names that read the same have the same key, whatever their case and spacing.
pub fn key_of(name: Str) -> Text {
  var visible = ""
  for char in name.chars {
    if not unicode.is_default_ignorable(char) { visible.push_char(char) }
  }

  unicode.name_key(unicode.words(visible).join(" "))
}
