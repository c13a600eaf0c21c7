import ./reading { Blank, Unseen, expect_refused, here, message_for, problem_in, show_of, typed }

// Actors' rows, and who is in the cast

test "mistakes in actors' rows" {
  repeated = """
        |A 4m|
    Ada |=L  |
    ada |  =L| <- here
    """

  too_short = """
        |A 4m|B 4m|
    Ada |=L  | <- here
    """

  expect problem_in(repeated) == :repeated_actor("ada")
  expect problem_in(too_short) == :wrong_cell_count(1, 2)
  expect problem_in("Ada |=L| <- here") == :actor_before_headings
  expect show_of("|A 4m|") fails :no_actors
}

fn in_two_blocks(upper: Str, lower: Str) -> Text {
  """
    |A 4m|
    {upper}|=L  |
    |B 4m|
    {lower}|=L  |
    """
}

fn in_one_block(upper: Str, lower: Str) -> Text {
  """
    |A 4m|
    {upper}|=L  |
    {lower}|=L  |
    """
}

test "names that read the same are one actor" (first: Blank, more: [Blank], marks: [Unseen]) {
  gap = first.typed + typed(more)
  unseen = typed(marks)
  name = "{unseen}{gap}{each("Zoë", "ZOE\u{308}")}{gap}{unseen}{gap}A{unseen}nn{gap}{unseen}"
  expect show_of(in_two_blocks("Zoë Ann", name)).actors.size == 1

  other = each("ZoëAnn", "Zoe Ann", "Zoë Ann 2", "Zoë A nn")
  expect problem_in(in_two_blocks(other, name) + here) is :not_in_cast(_)
  expect show_of(in_one_block(other, name)).actors.size == 2
}

test "a row of headings is known in the same way as a name" {
  show = show_of("""
        |A 4m|
    Ada |=L  |
    \u{feff}{each("", "SCENE ")}|B 4m|
    Ada |    |
    """)

  expect show.blocks.size == 2
}

type Name = ada | adah | ben | benn
type DrawnRow { name: Name, is_blank: Bool, is_in_capitals: Bool }

fn DrawnRow.label(self) -> Text {
  if @is_in_capitals { @name.name.upper_ascii() } else { @name.name }
}

fn without_repeats(rows: [DrawnRow]) -> List<DrawnRow> {
  Map.of(rows, row => (row.name, row)).values()
}

test "the first block's rows are the cast" (first: List<DrawnRow>, later: List<List<DrawnRow>>) {
  cast = without_repeats(first)
  var blocks = later.map(rows => without_repeats(rows))
  blocks.insert(0, cast)

  // Each line comes with what's wrong with it, if anything.
  var drawn = List<(Text, Text?)>()
  for at, rows in blocks {
    is_bare = at > 0 and rows.is_empty()
    heading = "Act {at} 4m".pad_end(12)
    drawn.push(("|{heading}|", if is_bare { "these headings have no rows" } else { none }))
    for row in rows {
      cell = (if row.is_blank { "" } else { "=L" }).pad_end(12)
      is_in_cast = cast.any(member => member.name == row.name)
      message = "{row.label()} has no row under the first headings"
      drawn.push(("{row.label()}|{cell}|", if is_in_cast { none } else { message }))
    }
  }

  var text = "", first_message: Text? = none
  for (line, message) in drawn {
    text.add("{line}{if first_message is none and message is not none { here } else { "" }}\n")
    first_message = first_message else message
  }

  if first_message is some(message) {
    expect message_for(text).starts_with(message)
  } else if cast.is_empty() {
    expect show_of(text) fails :no_actors
  } else {
    onstage = blocks.flat_map(rows => rows.filter(row => not row.is_blank))
    expect show_of(text).actors.map(actor => (actor.name, actor.appearances.size))
      == cast.map(member => (member.label(), onstage.count(row => row.name == member.name)))
  }
}

// Which mistake comes first

test "a bar with no exit is reported before a mistake further down" {
  lines = """
        |A 4m|
    Ada |==  | <- here
    {each("|B 4m|\nAdah|=L  |", "Ben|=x  |")}
    """

  expect message_for(lines) == "Ada in A: a bar has to end with L or R, for the exit side"
}

// Each is wrong whatever follows it, as the rest of an actor's row under "|B 4m|".
const bad_rows: [Str] = [
  "|==  |", "|=x  |", "|=L|", "|LR  |", "|=L=R|", "|=L  ", "|=L  |    |", "\t|=L  |", "h|    |",
]

test "of any two bad rows, the upper one is reported" {
  (upper, lower) = each(("Ada", "Ben"), ("Ben", "Ada"))
  expect_refused("""
        |A 4m|
    Ada |    |
    Ben |    |
        |B 4m|
    {upper}{each(bad_rows)} <- here
    {each("", "|C 4m|", "|A 4m|", "|A|", "packs: 1")}
    {lower}{each(bad_rows)}
    """)
}

test "a bar at the edge of its block is reported once nothing can carry it on" {
  (upper, lower) = each(("Ada", "Ben"), ("Ben", "Ada"))
  expect_refused("""
        |A 4m|
    Ada |    |
    Ben |    |
        |B 4m|
    {upper}|  ==| <- here
    {lower}|{each("  ==", "==  ")}|
    {each("", "|C 4m|", "|C 4m|\n|A|", "|C 4m|\n|D 4m|\n{lower}{each(bad_rows)}")}
    """)
}

test "if a bar runs on under a misspelled name, the name is the mistake" {
  lines = """
         |A 4m|
    Ada  |  ==|
         |B 4m|
    Adah |=L  | <- here
    """

  expect problem_in(lines) == :not_in_cast("Adah")
}

test "a missing setting comes after a line that stops the reading, and before a missing exit" {
  expect parse("Ada |=L|") fails :at_line(1, :actor_before_headings)

  without_settings = """
        |A 4m|
    Ada |{each("==  ", "  ==")}|
    """

  expect parse(without_settings) fails :missing_setting(:packs)
}
