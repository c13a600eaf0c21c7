// Reads the lines of a chart that give its packs, its timing and its crew.

import unicode
import ./clock
import ./dressers
import ./mistakes { Mistake, Problem, Setting }
import ./names { key_of }
import ./show { Crew, Timing }

pub type Settings {
  numbers: Map<Setting, Size> = Map(),
  crews: Map<Setting, List<Text>> = Map(),
  dresser_keys: Set<Text> = Set(),
}

pub fn Settings.new() -> Settings { Settings {} }

// `is_actor` takes the key of a name.
pub fn Settings.read_line(edit self, line: Str, is_actor: fn(Str) -> Bool) {
  (name, some(text)) = line.cut(':') else fail Problem.unknown_line
  label = name.words().list().join(" ").lower_ascii()
  setting = Setting.all.first_where(known => known.label == label) else fail Problem.unknown_line
  if @numbers.has(setting) or @crews.has(setting) { fail Problem.repeated_setting(setting) }

  malformed = Problem.bad_setting(setting)
  match setting {
    :packs => @numbers[setting] = parse_count(text.trim()) else fail malformed
    :change | :cross => @numbers[setting] = clock.parse_length(text.trim()) else fail malformed
    :left_crew | :right_crew => @crews[setting] = @read_dressers(text, is_actor)
  }
}

fn parse_count(text: Str) -> Size? { Size.of(try text.parse_digits(10)) }

fn Settings.read_dressers(edit self, text: Str, is_actor: fn(Str) -> Bool) -> List<Text> {
  if key_of(text) == "none" { return [] }

  var crew = List<Text>()
  for written in text.split(',') {
    name = unicode.trim(written)
    key = key_of(name)
    if key == "" { fail Problem.unnamed_dresser }
    if key == "none" { fail Problem.none_among_dressers }
    if is_actor(key) { fail Problem.dresser_in_cast(name) }
    if not @dresser_keys.add(key) { fail Problem.repeated_dresser(name) }
    crew.push(name)
  }

  // The line's other mistakes come first, wherever they are in it.
  if crew.first_where(name => not dressers.is_valid_name(name)) is some(name) {
    fail Problem.bad_dresser(name)
  }

  crew
}

pub fn Settings.has_dresser(self, key: Str) -> Bool { @dresser_keys.has(key) }

// This and the next few fail if the chart has left out a line that they need.
pub fn Settings.packs(self) -> Size { @number(:packs) }

pub fn Settings.timing(self) -> Timing {
  Timing { change: @number(:change), cross: @number(:cross) }
}

fn Settings.number(self, setting: Setting) -> Size {
  @numbers.get(setting) else fail Mistake.missing_setting(setting)
}

pub fn Settings.crew(self) -> Crew? {
  if @crews.is_empty() { return none }

  left = @crews.get(:left_crew) else fail Mistake.missing_setting(:left_crew)
  right = @crews.get(:right_crew) else fail Mistake.missing_setting(:right_crew)
  Crew { left, right }
}
