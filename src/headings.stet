// Reads a row of headings as scenes.

import unicode
import ./clock { Seconds }
import ./mistakes { Problem }
import ./names { key_of }
import ./show { Scene }

// The scenes carry on from `previous`, in time and in columns.
pub fn parse_row(headings: [Str], previous: read Scene?) -> List<Scene> {
  var scenes = List<Scene>(), starts: Seconds = 0, first_column: Size = 0
  if previous is some(scene) {
    starts = scene.ends
    first_column = scene.first_column + scene.width
  }

  for heading in headings {
    (name, length) = parse_heading(heading)
    ends = Seconds.of(starts + length) else fail Problem.show_too_long
    width = unicode.display_width(heading)
    scenes.push(Scene { name, heading, starts, ends, first_column, width })
    starts = ends
    first_column += width
  }

  scenes
}

fn parse_heading(heading: Str) -> (Str, Seconds) {
  text = heading.trim()
  (name, some(last_word)) = text.cut_last(' ') else fail Problem.bad_heading(text)
  length = clock.parse_length(last_word) else fail Problem.bad_heading(text)

  // In "Scene 3h 5m", there's no telling whether the 3h is part of the name.
  key = key_of(name)
  if clock.mentions_length(key) and not key.ends_with(":") { fail Problem.two_lengths(text) }
  if length == 0 { fail Problem.bad_heading(text) }
  (name.trim(), length)
}

// What makes two headings the same, however they're typed.
pub type SceneKey { name: Text, length: Seconds }

pub fn keys_of(scenes: [Scene]) -> List<SceneKey> {
  scenes.map(scene => SceneKey { name: key_of(scene.name), length: scene.ends - scene.starts })
}
