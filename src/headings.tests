import ./reading {
  Blank, Typed, Unseen, expect_refused, here, last_line_of, message_for, problem_in, show_of, typed,
}

// A heading's name and length

test "each scene starts as the last one ends, even in a new block" {
  show = show_of("""
    Scene | Act 1 8m |Inn 30s|
    Ada   |          |       |
          | 港 1h |
    Ada   |======L|
    """)

  scenes = show.blocks.flat_map(block => block.scenes)
  expect scenes.map(scene => scene.name) == ["Act 1", "Inn", "港"]
  expect scenes.map(scene => (scene.starts, scene.ends)) == [(0, 480), (480, 510), (510, 4110)]
  expect scenes.map(scene => (scene.first_column, scene.width)) == [(0, 10), (10, 7), (17, 7)]
}

test "mistakes in headings" {
  heading = each("", "Inn", "6m", "Inn 0s", "Inn 19:30")
  expect message_for("| {heading} | <- here")
    == "\"{heading}\" should be a scene's name and length, as in \"Inn 6m30s\""
  expect problem_in("{each("|", "| Inn 6m")} <- here") == :unclosed_row
  expect problem_in("| A 4294967295s | B 1s | <- here") == :show_too_long
}

test "a length with a space in it isn't cut down to its last part" {
  lines = """
        | Harbor 8m 30s | <- here
    Ada |==L            |
    """

  expect message_for(lines)
    == `"Harbor 8m 30s" seems to have two lengths: join them, as in "Inn 6m30s", `
      + "or put a colon after the name"
}

// None if the heading is refused.
fn scene_of(heading: Str) -> Scene? {
  lines = """
        |{heading}|
    Ada |{" ".repeat(unicode.display_width(heading))}|
    """

  show = show_of(lines) catch _ { return none }
  show.blocks[0].scenes[0]
}

test "a scene gets all the time in its heading, or is refused" (hours: u8, minutes: u8, rest: u8) {
  (h, m) = each(("h", "m"), ("H", "M"), ("hr", "min"), (" hrs", " mins"), (" hours", " minutes"))
  gap = each("", " ", "  ", ", ")
  (written, total) = each(
    ("{minutes}{m}{gap}{rest}s", Int(minutes) * 60 + rest),
    ("{hours}{h}{gap}{minutes}m", Int(hours) * 3600 + Int(minutes) * 60),
    ("{hours}{h}{gap}{minutes}m{rest}s", Int(hours) * 3600 + Int(minutes) * 60 + rest),
    ("{hours}h{minutes}{m}{gap}{rest}s", Int(hours) * 3600 + Int(minutes) * 60 + rest),
  )

  found = scene_of("Act 2 {written}").map(scene => (scene.name, Int(scene.ends)))
  if h == "h" and gap == "" and total > 0 {
    expect found == ("Act 2", total)
  } else {
    expect found is none
  }
}

test "a scene's name may end in a colon, or in anything that isn't a length" {
  name = each("Act 2", "Scene 3a", "The 1920s:", "Sam", "Final hour", "Noah", "Ballroom 3m:")
  expect scene_of("{name} {each("45s", "8m", "1h5m")}")?.name == name
  expect scene_of("The 100m: 8m")?.name == "The 100m:"
  expect scene_of(each("The 1920s 8m", "The 100m 8m")) is none
}

const unit_names: [Str] = [
  "h", "hr", "hrs", "hour", "hours", "m", "min", "mins", "minute", "minutes", "s",
]

// None of these begins with a letter or a digit.
table Remark | typed: Str {
  period     | "."
  hash       | " # was"
  plus       | "+"
  word       | " and"
  number     | " 2"
  colon      | ": then"
  bracket    | ")"
  no_break   | "\u{a0}"
  zero_width | "\u{200b}"
}

Remark is Typed {
  fn text(self) -> Str { @typed }
}

test "a length anywhere in a scene's name needs a colon after the name" (
  number: u8,
  gap: [Blank],
  marks: [Unseen],
  is_in_capitals: Bool,
  remarks: [Remark],
) {
  unit = each(unit_names)
  letters = (if is_in_capitals { unit.upper_ascii() } else { unit }).chars.map(char => "{char}")
  unseen = typed(marks)
  name = each("", "Inn ", "Act 2 (")
    + "{number}{unseen}{typed(gap)}{letters.join(unseen)}{typed(remarks)}"
  (length, seconds) = each(("30s", 30), ("1h5m", 3900))

  expect message_for("|{name} {length}| <- here").contains("seems to have two lengths")
  expect scene_of("{name}:{unseen} {length}")?.ends == seconds
}

test "a unit that's part of a longer word, or has no digit before it, isn't a length" {
  unit = each(unit_names)
  name = each(
    "Act 1 {unit}2",
    "Act 1{unit}x",
    "Act 1 {unit}\u{e9}",
    "Act 1 {unit}\u{200b}x",
    "Act 1 x{unit}",
    "Act 1 {unit}\u{307}",
    "Act 1'{unit}",
    "Act 1, {unit}",
    "Act {unit} 1",
  )

  expect scene_of("{name} 5m").map(scene => (scene.name, Int(scene.ends))) == (name, 300)
}

// Headings that are repeated

// There are few of these, so that rows of them are often alike.
type DrawnScene { is_inn: Bool, is_long: Bool }
type DrawnHeadings = List<DrawnScene> where 1 <= it.size <= 3
type Typist = plain | loud | roomy

fn DrawnScene.heading(self, typist: Typist) -> Text {
  place = if @is_inn { "Inn" } else { "Mill" }
  minutes = if @is_long { 2 } else { 1 }
  match typist {
    :plain => "Zoë's {place} {minutes}m"
    :loud => "ZOE\u{308}'S {place.upper_ascii()} {minutes * 60}s"
    :roomy => "  Zo\u{200b}ë's\u{a0} {place}   0h{minutes}m0s   "
  }
}

test "no row of headings is played twice, and every other is played" (
  first: (DrawnHeadings, Typist),
  later: List<(DrawnHeadings, Typist)>,
) {
  rows = [first] + later
  var text = "", line_of = Map<DrawnHeadings, Int>(), first_repeated: Int? = none
  for (scenes, typist) in rows {
    headings = scenes.map(scene => scene.heading(typist))
    text.add("{if typist == :loud { "SCENE" } else { "" }}|{headings.join("|")}|")
    if first_repeated is none and line_of.get(scenes) is some(earlier) {
      first_repeated = earlier
      text.add(here)
    }

    line_of[scenes] = last_line_of(text)
    cells = headings.map(heading => " ".repeat(unicode.display_width(heading)))
    text.add("\nAda|{cells.join("|")}|\n")
  }

  if first_repeated is some(earlier) {
    expect message_for(text).starts_with("these headings repeat line {earlier}:")
  } else {
    expect show_of(text).blocks.map(block => block.scenes.size)
      == rows.map(((scenes, _)) => scenes.size)
  }
}

test "a scene may recur within a row, or in rows that differ in some other way" {
  show = show_of("""
        |A 4m|B 4m|
    Ada |    |    |
        {each("|B 4m|A 4m|", "|A 4m|A 4m|", "|A 4m|B 5m|", "|A 4m|C 4m|")}
    Ada |    |    |
        |A 4m|
    Ada |    |
    """)

  expect show.blocks.size == 3
}

// Headings with no rows

table Filler   | typed: Str {
  empty        | "\n"
  comment      | "# Act Two\n"
  left_out_row | "## Ada|=L          |\n"
}

Filler is Typed {
  fn text(self) -> Str { @typed }
}

type RowKind = blank | onstage
type LaterBlock { fillers: List<Filler>, row: RowKind? }

test "later headings add time to the show only if they have a row" (blocks: List<LaterBlock>) {
  first_bare = blocks.find_where(block => block.row is none)
  var text = """
        |A 4m|
    Ada |    |

    """

  for at, block in blocks {
    text.add("|{"Act {at} 4m".pad_end(12)}|{if first_bare == at { here } else { "" }}\n")
    text.add(typed(block.fillers))
    if block.row is some(row) {
      text.add("Ada|{(if row == :blank { "" } else { "=L" }).pad_end(12)}|\n")
    }
  }

  if first_bare is not none {
    expect message_for(text).starts_with("these headings have no rows")
  } else {
    expect show_of(text).blocks.last()?.scenes[0].ends == 240 * (1 + blocks.size)
  }
}

test "headings with no rows are reported ahead of a mistake that's further down, or on no line" {
  lines = """
        |A 4m|
    {each("Ada |=L  |", "")}
        |B 4m| <- here
    {each("", "left crew: Jo", "|C|", "|A 4m|", "|B 4m|", "|C 4m|\nAdah|=L  |")}
    """

  expect message_for(lines).starts_with("these headings have no rows")
}

test "headings aren't blamed for a row that can't be read" {
  expect_refused("""
        |A 4m|
    Ada |=L  |
        |B 4m|
    {each("Adah|=L  |", "Ada|=L  ", "Ada\t|=L  |", "Ada =L")} <- here
    """)
}
