// What can be wrong with a chart, and how to tell its author.

pub type Mistake = at_line(Int, Problem) | missing_setting(Setting) | no_scenes | no_actors

pub table Setting | label: Str   | sample: Str {
  packs           | "packs"      | "4"
  change          | "change"     | "1m30s"
  cross           | "cross"      | "45s"
  left_crew       | "left crew"  | "Jo, Sam"
  right_crew      | "right crew" | "Pat"
}

fn Setting.example(self) -> Text { "{@label}: {@sample}" }

pub type Problem =
  | not_utf8
  | tab
  | line_break
  | control_character
  | unknown_line
  | bad_setting(Setting)
  | repeated_setting(Setting)
  | unnamed_dresser
  | none_among_dressers
  | bad_dresser(Text)
  | repeated_dresser(Text)
  | dresser_in_cast(Text)
  | doubtful_row
  | unclosed_row
  | bad_heading(Text)
  | two_lengths(Text)
  | repeated_headings(earlier_line: Int)
  | headings_without_rows
  | show_too_long
  | actor_before_headings
  | not_in_cast(Text)
  | repeated_actor(Text)
  | wrong_cell_count(found: Int, expected: Int)
  | bad_bar(actor: Text, scene: Text, BarProblem)

pub type BarProblem =
  | unknown_symbol(Char)
  | wrong_width(found: Int, expected: Int)
  | no_exit
  | no_strokes
  | no_space
  | too_close

pub fn Mistake.is_above(self, other: Mistake) -> Bool {
  self is :at_line(line, _) and other is :at_line(other_line, _) and line < other_line
}

pub fn Mistake.message(self) -> Text {
  match self {
    :at_line(line, problem) => "line {line}: {problem.message()}"
    :missing_setting(setting) => "the chart needs a line such as \"{setting.example()}\""
    :no_scenes => "the chart needs a row of scene headings, such as \"| Harbor 8m | Inn 6m |\""
    :no_actors => "the chart needs a row for each actor, beneath the scene headings"
  }
}

fn Problem.message(self) -> Text {
  match self {
    :not_utf8 => "this isn't UTF-8 text"
    :tab => "a tab has no fixed width, so use spaces"
    :line_break => "there's an unusual line break here, so retype it or save with LF line endings"
    :control_character => "there's a control character here"
    :unknown_line => "expected \"packs:\", \"change:\", \"cross:\" or a row divided by |"
    :bad_setting(setting) => "expected something like \"{setting.example()}\""
    :repeated_setting(setting) => "\"{setting.label}\" was already given"
    :unnamed_dresser => "a dresser's name is missing: put commas between names, or write \"none\""
    :none_among_dressers => "\"none\" means that the wing has nobody, so it has to stand alone"
    :bad_dresser(name) => "\"{name}\" isn't a dresser's name: "
      + "write only names, with commas between them, as in \"Jo, Sam\", or \"none\" by itself"
    :repeated_dresser(name) => "{name} is already in the crew"
    :dresser_in_cast(name) => "{name} can't be both an actor and a dresser"
    :doubtful_row => "write ## to leave this row out, or drop the # to keep it"
    :unclosed_row => "a row needs a | before and after each scene, and nothing after the last"
    :bad_heading(heading) =>
      "\"{heading}\" should be a scene's name and length, as in \"Inn 6m30s\""
    :two_lengths(heading) =>
      "\"{heading}\" seems to have two lengths: join them, as in \"Inn 6m30s\", "
        + "or put a colon after the name"
    :repeated_headings(earlier) =>
      "these headings repeat line {earlier}: remove them, or rename a scene"
    :headings_without_rows => "these headings have no rows: remove them if they're a title, "
      + "but an interval by itself needs an actor's row, even a blank one"
    :show_too_long => "the scenes add up to more time than can be counted"
    :actor_before_headings => "scene headings come first, in a row that begins with \"Scene |\""
    :not_in_cast(name) => "{name} has no row under the first headings: "
      + "check the spelling, or add a row there, even a blank one"
    :repeated_actor(name) => "{name} already has a row under these headings"
    :wrong_cell_count(found, expected) =>
      "this row has {found.with_noun("scene", "scenes")}, but its headings have {expected}"
    :bad_bar(actor, scene, problem) => "{actor} in {scene}: {problem.message()}"
  }
}

fn BarProblem.message(self) -> Text {
  match self {
    :unknown_symbol(symbol) => "expected =, -, L, R or a space, but found \"{symbol}\""
    :wrong_width(found, expected) =>
      "the scene's width is {found} here, but {expected} in its heading"
    :no_exit => "a bar has to end with L or R, for the exit side"
    :no_strokes => "a bar needs = or - between its letters"
    :no_space => "leave a space after an exit letter"
    :too_close => "two bars are less than a second apart, so join them"
  }
}
