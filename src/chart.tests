import ./reading { Blank, Unseen }

const preamble = "packs: 2\nchange: 1m\ncross: 45s\n"

// What's wrong with a chart that has these lines after its three settings.
fn mistake_in(lines: Str) -> Text {
  _ = parse(preamble + lines) catch mistake { return mistake.message() }
  "nothing"
}

test "mistakes in actors' rows" {
  expect parse("Ada|=L|") fails :at_line(1, :actor_before_headings)
  expect parse("|A 4m|\nAda|=L  |\nada|  =L|") fails :at_line(3, :repeated_actor("ada"))
  expect parse("|A 4m|B 4m|\nAda|=L  |") fails :at_line(2, :wrong_cell_count(1, 2))
  expect parse(preamble + "|A 4m|") fails :no_actors
}

fn cast_size(in_one_block: Str, in_the_next: Str) -> Int {
  parse(preamble + "|A 4m|\n{in_one_block}|=L  |\n|B 4m|\n{in_the_next}|=L  |").actors.size
}

test "names that read the same are one actor" (first: Blank, more: [Blank], marks: [Unseen]) {
  gap = first.typed + more.map(blank => blank.typed).join("")
  unseen = marks.map(mark => mark.typed).join("")
  name = "{unseen}{gap}{each("Zoë", "ZOE\u{308}")}{gap}{unseen}{gap}A{unseen}nn{gap}{unseen}"
  expect cast_size("Zoë Ann", name) == 1

  other = each("ZoëAnn", "Zoe Ann", "Zoë Ann 2", "Zoë A nn")
  expect cast_size(other, name) fails :at_line(7, :not_in_cast(_))
  expect parse(preamble + "|A 4m|\n{other}|=L  |\n{name}|=L  |").actors.size == 2
}

test "a row of headings is known in the same way as a name" {
  show = parse(preamble + "|A 4m|\nAda|=L  |\n\u{feff}{each("", "SCENE ")}|B 4m|\nAda|    |")
  expect show.blocks.size == 2
}

type Name = ada | adah | ben | benn
type DrawnRow { name: Name, is_blank: Bool, is_in_capitals: Bool }

fn DrawnRow.label(self) -> Text {
  if @is_in_capitals { @name.name.upper_ascii() } else { @name.name }
}

fn without_repeats(rows: [DrawnRow]) -> List<DrawnRow> {
  Map.of(rows, row => (row.name, row)).values()
}

test "the first block's rows are the cast" (first: List<DrawnRow>, later: List<List<DrawnRow>>) {
  cast = without_repeats(first)
  var blocks = later.map(rows => without_repeats(rows)), text = ""
  blocks.insert(0, cast)

  var mistakes = List<Text>()
  for at, rows in blocks {
    text.add("|{"Act {at} 4m".pad_end(12)}|\n")
    if at > 0 and rows.is_empty() {
      mistakes.push("line {(preamble + text).count("\n")}: these headings have no rows")
    }

    for row in rows {
      text.add("{row.label()}|{(if row.is_blank { "" } else { "=L" }).pad_end(12)}|\n")
      if not cast.any(member => member.name == row.name) {
        line = (preamble + text).count("\n")
        mistakes.push("line {line}: {row.label()} has no row under the first headings")
      }
    }
  }

  if mistakes.first() is some(mistake) {
    expect mistake_in(text).starts_with(mistake)
  } else if cast.is_empty() {
    expect parse(preamble + text) fails :no_actors
  } else {
    onstage = blocks.flat_map(rows => rows.filter(row => not row.is_blank))
    expect parse(preamble + text).actors.map(actor => (actor.name, actor.appearances.size))
      == cast.map(member => (member.label(), onstage.count(row => row.name == member.name)))
  }
}

test "a bar with no exit is reported before a mistake further down" {
  below = each("|B 4m|\nAdah|=L  |", "Ben|=x  |")
  expect mistake_in("|A 4m|\nAda|==  |\n{below}")
    == "line 5: Ada in A: a bar has to end with L or R, for the exit side"
}

// Each is wrong whatever follows it, as the rest of an actor's row under "|B 4m|".
const bad_rows: [Str] = [
  "|==  |", "|=x  |", "|=L|", "|LR  |", "|=L=R|", "|=L  ", "|=L  |    |", "\t|=L  |", "h|    |",
]

test "of any two bad rows, the upper one is reported" {
  (upper, lower) = each(("Ada", "Ben"), ("Ben", "Ada"))
  between = each("", "|C 4m|", "|A 4m|", "|A|", "packs: 1")
  rows = "{upper}{each(bad_rows)}\n{between}\n{lower}{each(bad_rows)}"
  expect mistake_in("|A 4m|\nAda|    |\nBen|    |\n|B 4m|\n{rows}").starts_with("line 8: ")
}

test "a bar at the edge of its block is reported once nothing can carry it on" {
  (upper, lower) = each(("Ada", "Ben"), ("Ben", "Ada"))
  below = each("", "|C 4m|", "|C 4m|\n|A|", "|C 4m|\n|D 4m|\n{lower}{each(bad_rows)}")
  rows = "{upper}|  ==|\n{lower}|{each("  ==", "==  ")}|\n{below}"
  expect mistake_in("|A 4m|\nAda|    |\nBen|    |\n|B 4m|\n{rows}").starts_with("line 8: ")
}

test "if a bar runs on under a misspelled name, the name is the mistake" {
  expect parse("|A 4m|\nAda|  ==|\n|B 4m|\nAdah|=L  |") fails :at_line(4, :not_in_cast("Adah"))
}
