import unicode
import ./dressers
import ./reading { Blank, Unseen }
import ./show { Appearance, Crew, Dresser, Timing }

const preamble = "packs: 2\nchange: 1m\ncross: 45s\n"

// What's wrong with a chart that has these lines after its three settings.
fn mistake_in(lines: Str) -> Text {
  _ = parse(preamble + lines) catch mistake { return mistake.message() }
  "nothing"
}

test "settings come in any order and case, among comments, from any editor" {
  show = parse(
    "\u{feff}# A play\r\nCross: 45s\r\n\r\n | Inn 6m |\r\npacks:3\r\nchange : 1m \r\nAda|        |"
  )
  expect show.packs == 3 and show.timing == Timing { change: 60, cross: 45 }
}

test "no setting has a default" {
  expect parse("") fails :missing_setting(:packs)
  expect parse("packs: 1\ncross: 1m") fails :missing_setting(:change)
  expect parse("packs: 1\nchange: 1m") fails :missing_setting(:cross)
  expect parse("cross: 1m", packs: 0) fails :missing_setting(:change)
  expect parse(preamble) fails :no_scenes
}

test "mistakes in settings" {
  expect parse("packs: -1") fails :at_line(1, :bad_setting(:packs))
  expect parse("\nchange: 90") fails :at_line(2, :bad_setting(:change))
  expect parse(each("mics: 3", "Ada ===L")) fails :at_line(1, :unknown_line)
  expect mistake_in("packs: 3") == `line 4: "packs" was already given`
}

test "text that can't be lined up or printed is refused" {
  expect parse("|\tInn 6m |") fails :at_line(1, :tab)
  expect parse("| \u{1b}[2J 6m |") fails :at_line(1, :control_character)
  expect parse([0xff]) fails :at_line(1, :not_utf8)
}

fn bars_of(lines: Str) -> List<Appearance> { parse(preamble + lines).actors[0].appearances }

fn times_of(lines: Str) -> List<(Int, Int)> {
  bars_of(lines).map(bar => (Int(bar.enters), Int(bar.exits)))
}

test "a bar lasts from its first column to its last, letters and all" {
  expect times_of("| Inn  10m |\nAda| L==R  --L|") == [(60, 300), (420, 600)]
}

test "times are rounded toward more time onstage" {
  expect times_of("| Inn 1m |\nAda| =L     |") == [(7, 23)]
}

test "a bar runs on through scenes and blocks, at each scene's own scale" {
  expect times_of("|A 4m|B 4s|\nAda|  ==|====|\n|C 4h|\nADA|-L  |") == [(120, 7444)]
}

test "an actor may leave as a scene ends and come back as the next begins" {
  expect times_of("|A 4m|B 4m|\nAda|  =L|R=L |") == [(120, 240), (240, 420)]
}

test "a bar with any speaking stroke is a speaking appearance" {
  bars = bars_of("| Harbor   14m |\nAda|==L --L --=--R|")
  expect bars.map(bar => bar.is_speaking) == [true, false, true]
}

test "an actor enters where they last left, unless a letter says otherwise" {
  bars = bars_of("| Inn  10m |\nAda|=L =R L=R |")
  expect bars.map(bar => bar.entry_wing) == [none, :left, :left]
  expect bars.map(bar => bar.exit_wing) == [:left, :right, :right]
}

test "mistakes in bars name the actor and the scene" {
  (cell, message) = each(
    ("==x     ", `expected =, -, L, R or a space, but found "x"`),
    ("==L", "the scene's width is 3 here, but 8 in its heading"),
    ("== ==L  ", "a bar has to end with L or R, for the exit side"),
    ("     ===", "a bar has to end with L or R, for the exit side"),
    ("LR      ", "a bar needs = or - between its letters"),
    ("==L==R  ", "leave a space after an exit letter"),
  )

  expect mistake_in("| Inn 6m |\nAda|{cell}|") == "line 5: Ada in Inn: {message}"
}

test "a bar can't skip a block" {
  skipped = each("|B 4m|", "|B 4m|\nBen|    |")
  expect mistake_in("|A 4m|\nAda|  ==|\nBen|    |\n{skipped}\n|C 4m|\nAda|=L  |")
    == "line 5: Ada in A: a bar has to end with L or R, for the exit side"
}

test "mistakes in actors' rows" {
  expect parse("Ada|=L|") fails :at_line(1, :actor_before_headings)
  expect parse("|A 4m|\nAda|=L  |\nada|  =L|") fails :at_line(3, :repeated_actor("ada"))
  expect parse("|A 4m|B 4m|\nAda|=L  |") fails :at_line(2, :wrong_cell_count(1, 2))
  expect parse("| Inn 1s |\nAda|=L =L   |") fails :at_line(2, :bad_bar(_, _, :too_close))
  expect parse(preamble + "|A 4m|") fails :no_actors
}

test "a name that begins with # and a digit isn't a comment" {
  show = parse(preamble + "|A 4m|\n## Ada|=L  |\n#2 Sailor|=L  |\n####")
  expect show.actors.map(actor => actor.name) == ["#2 Sailor"]
}

fn cast_size(in_one_block: Str, in_the_next: Str) -> Int {
  parse(preamble + "|A 4m|\n{in_one_block}|=L  |\n|B 4m|\n{in_the_next}|=L  |").actors.size
}

test "names that read the same are one actor" (first: Blank, more: [Blank], marks: [Unseen]) {
  gap = first.typed + more.map(blank => blank.typed).join("")
  unseen = marks.map(mark => mark.typed).join("")
  name = "{unseen}{gap}{each("Zoë", "ZOE\u{308}")}{gap}{unseen}{gap}A{unseen}nn{gap}{unseen}"
  expect cast_size("Zoë Ann", name) == 1

  other = each("ZoëAnn", "Zoe Ann", "Zoë Ann 2", "Zoë A nn")
  expect cast_size(other, name) fails :at_line(7, :not_in_cast(_))
  expect parse(preamble + "|A 4m|\n{other}|=L  |\n{name}|=L  |").actors.size == 2
}

test "a row of headings is known in the same way as a name" {
  show = parse(preamble + "|A 4m|\nAda|=L  |\n\u{feff}{each("", "SCENE ")}|B 4m|\nAda|    |")
  expect show.blocks.size == 2
}

test "an actor's row doesn't vanish into the comment above it" {
  expect parse("|A 4m|\nAda|=L  |\n# The sailors\rBen|=L  |") fails :at_line(3, :line_break)
}

// Unicode's mandatory line breaks.
const line_ends: [Str] = ["\n", "\r\n", "\r", "\u{b}", "\u{c}", "\u{85}", "\u{2028}", "\u{2029}"]

test "however a line ends, the next row is read or the chart is refused" {
  above = each("", "#", "# A\tnote", "## A note", "## Cy|=L  |", "##Cy|=L  |", "Ada|=L  |")
  end = each(line_ends)
  found = parse("{preamble}|A 4m|\nEve|=L  |\n{above}{end}Ben|=L  |") catch _ {
    expect not end.has('\n')
    return
  }

  expect found.actors.any(actor => actor.name == "Ben")
}

type Name = ada | adah | ben | benn
type DrawnRow { name: Name, is_blank: Bool, is_in_capitals: Bool }

fn DrawnRow.label(self) -> Text {
  if @is_in_capitals { @name.name.upper_ascii() } else { @name.name }
}

fn without_repeats(rows: [DrawnRow]) -> List<DrawnRow> {
  Map.of(rows, row => (row.name, row)).values()
}

test "the first block's rows are the cast" (first: List<DrawnRow>, later: List<List<DrawnRow>>) {
  cast = without_repeats(first)
  var blocks = later.map(rows => without_repeats(rows)), text = ""
  blocks.insert(0, cast)

  var mistakes = List<Text>()
  for at, rows in blocks {
    text.add("|{"Act {at} 4m".pad_end(12)}|\n")
    if at > 0 and rows.is_empty() {
      mistakes.push("line {(preamble + text).count("\n")}: these headings have no rows")
    }

    for row in rows {
      text.add("{row.label()}|{(if row.is_blank { "" } else { "=L" }).pad_end(12)}|\n")
      if not cast.any(member => member.name == row.name) {
        line = (preamble + text).count("\n")
        mistakes.push("line {line}: {row.label()} has no row under the first headings")
      }
    }
  }

  if mistakes.first() is some(mistake) {
    expect mistake_in(text).starts_with(mistake)
  } else if cast.is_empty() {
    expect parse(preamble + text) fails :no_actors
  } else {
    onstage = blocks.flat_map(rows => rows.filter(row => not row.is_blank))
    expect parse(preamble + text).actors.map(actor => (actor.name, actor.appearances.size))
      == cast.map(member => (member.label(), onstage.count(row => row.name == member.name)))
  }
}

test "a bar with no exit is reported before a mistake further down" {
  below = each("|B 4m|\nAdah|=L  |", "Ben|=x  |")
  expect mistake_in("|A 4m|\nAda|==  |\n{below}")
    == "line 5: Ada in A: a bar has to end with L or R, for the exit side"
}

// Each is wrong whatever follows it, as the rest of an actor's row under "|B 4m|".
const bad_rows: [Str] = [
  "|==  |", "|=x  |", "|=L|", "|LR  |", "|=L=R|", "|=L  ", "|=L  |    |", "\t|=L  |", "h|    |",
]

test "of any two bad rows, the upper one is reported" {
  (upper, lower) = each(("Ada", "Ben"), ("Ben", "Ada"))
  between = each("", "|C 4m|", "|A 4m|", "|A|", "packs: 1")
  rows = "{upper}{each(bad_rows)}\n{between}\n{lower}{each(bad_rows)}"
  expect mistake_in("|A 4m|\nAda|    |\nBen|    |\n|B 4m|\n{rows}").starts_with("line 8: ")
}

test "a bar at the edge of its block is reported once nothing can carry it on" {
  (upper, lower) = each(("Ada", "Ben"), ("Ben", "Ada"))
  below = each("", "|C 4m|", "|C 4m|\n|A|", "|C 4m|\n|D 4m|\n{lower}{each(bad_rows)}")
  rows = "{upper}|  ==|\n{lower}|{each("  ==", "==  ")}|\n{below}"
  expect mistake_in("|A 4m|\nAda|    |\nBen|    |\n|B 4m|\n{rows}").starts_with("line 8: ")
}

test "if a bar runs on under a misspelled name, the name is the mistake" {
  expect parse("|A 4m|\nAda|  ==|\n|B 4m|\nAdah|=L  |") fails :at_line(4, :not_in_cast("Adah"))
}

fn crew_in(lines: Str) -> Crew? { parse("{preamble}{lines}\n|A 4m|\nNone|=L  |").crew }

test "dressers keep their order and spelling, and a wing may have none" {
  expect crew_in("") is none
  expect crew_in("Right  Crew : sam,Mary  JO ,\u{a0}Zoë\nleft crew: {each("none", "NONE", "None")}")
    == Crew { left: [], right: ["sam", "Mary  JO", "Zoë"] }
  expect crew_in("left crew: none\nright crew: none") == Crew { left: [], right: [] }
}

test "one crew line needs the other" {
  names = each("Jo", "none")
  expect crew_in("left crew: {names}") fails :missing_setting(:right_crew)
  expect crew_in("right crew: {names}") fails :missing_setting(:left_crew)
}

test "a dresser's name can't be empty" {
  names = each("", ",", "Jo,", ", Jo", "Jo, ,Sam", "Jo, \u{200b}")
  expect parse("left crew:{names}") fails :at_line(1, :unnamed_dresser)
}

test "other mistakes in crew lines" {
  expect parse("left crew: {each("Jo, none", "NONE, Jo", "none, none")}") fails :at_line(
    1,
    :none_among_dressers,
  )
  expect parse(each("crew: Jo", "left_crew: Jo")) fails :at_line(1, :unknown_line)
  expect mistake_in("left crew: {each("Jo", "none")}\nleft crew: Jo")
    == `line 5: "left crew" was already given`
}

test "a dresser is named once, however the name is typed" {
  again = each("Mary Jo", "MARY  JO", "Mary\u{a0}J\u{200b}o")
  expect mistake_in("left crew: Mary Jo, {again}") == "line 4: {again} is already in the crew"
  expect mistake_in("right crew: Mary Jo\nleft crew: Pat, {again}")
    == "line 5: {again} is already in the crew"
}

test "a dresser with an actor's name is reported at the later line" {
  block = "|A 4m|\nAda|{each("=L  ", "    ")}|\n"
  expect mistake_in("left crew: Jo, ADA\n{block}{block}")
    == "line 6: Ada can't be both an actor and a dresser"
  expect mistake_in("{block}right crew: Jo, ADA\n{block}")
    == "line 6: ADA can't be both an actor and a dresser"
}

fn dresser_in(lines: Str, typed: Str) -> Dresser? {
  dressers.find(parse("{preamble}{lines}\n|A 4m|\nAda|=L  |"), typed)
}

test "a dresser is found however the name is typed, and keeps the crew line's spelling" {
  lines = "left crew: Sam, Mary  Jo\nright crew: pat, Zoë"
  expect dresser_in(lines, each("Mary Jo", " mary   JO ", "Mary\u{a0}J\u{200b}o"))
    == Dresser { name: "Mary  Jo", wing: :left }
  expect dresser_in(lines, "Pat") == Dresser { name: "pat", wing: :right }
  expect dresser_in(lines, "ZOE\u{308}") == Dresser { name: "Zoë", wing: :right }
}

test "only a whole name on a crew line is a dresser" {
  typed = each("Kim", "Ada", "Mary", "MaryJo", "Zoe", "Zoë, Mary Jo", "none", "")
  expect dresser_in(each("", "left crew: Zoë, Mary Jo\nright crew: none"), typed) is none
}

// What a crew line's entry is made of. No run of letters here spells a barred word.
type Role = letters | barred_word | digit | divider | unseen | stray

table Piece    | role: Role   | typed: Str {
  plain        | :letters     | "Jo"
  accented     | :letters     | "\u{e9}"
  accent_apart | :letters     | "E\u{301}"
  chinese      | :letters     | "花"
  hindi        | :letters     | "सीता"
  none_word    | :barred_word | "None"
  nobody_word  | :barred_word | "NO\u{200b}BODY"
  and_word     | :barred_word | "and"
  two          | :digit       | "2"
  arabic_two   | :digit       | "\u{662}"
  space        | :divider     | " "
  no_break     | :divider     | "\u{a0}"
  period       | :divider     | "."
  hyphen       | :divider     | "-"
  firm_hyphen  | :divider     | "\u{2011}"
  straight     | :divider     | "'"
  curly        | :divider     | "’"
  zero_width   | :unseen      | "\u{200b}"
  ampersand    | :stray       | "&"
  dash         | :stray       | "\u{2014}"
  wide_comma   | :stray       | "\u{ff0c}"
  emoji        | :stray       | "🤒"
  lone_accent  | :stray       | "2\u{301}"
}

fn Piece.is_blank(self) -> Bool { self is :space | :no_break | :zero_width }

fn are_fit_for_a_name(pieces: [Piece]) -> Bool {
  roles = pieces.map(piece => piece.role).filter(role => role != :unseen)
  words = roles.split_where(role => role == :divider)
  not roles.has(:stray) and not words.any(word => word.size == 1 and word[0] == :barred_word)
}

type FewPieces = List<Piece> where it.size <= 5

test "a crew has only names, and any name can be in it" (more: FewPieces) {
  pieces = [each(Piece.all)] + more
  name = unicode.trim(pieces.map(piece => piece.typed).join(""))
  lines = "left crew: Kit\nright crew: Pat, {name}, Sam"
  inked = pieces.filter(piece => not piece.is_blank())
  if inked.is_empty() {
    expect crew_in(lines) fails :at_line(5, :unnamed_dresser)
  } else if inked == [Piece.none_word] {
    expect crew_in(lines) fails :at_line(5, :none_among_dressers)
  } else if inked[0].role is :letters | :barred_word and are_fit_for_a_name(pieces) {
    expect crew_in(lines)?.right == ["Pat", name, "Sam"]
  } else {
    expect mistake_in("{lines}\n|A 4m|\nAda|=L  |")
      .starts_with("line 5: \"{name}\" isn't a dresser's name")
  }
}

test "only a period, a hyphen, an apostrophe or a space may divide a dresser's name" {
  mark = each((`!"#$%&'()*+-./:;<=>?@[\]^_{}~ ‘’“”·` + "`\u{2010}\u{2013}").char_list())
  is_refused = mistake_in("left crew: Jo{mark}Pat").contains("isn't a dresser's name")
  expect is_refused == (mark is not '.' | '-' | '\u{2010}' | '\'' | '‘' | '’' | ' ')
}

test "a bad name is reported only if its line has no other mistake" {
  (names, message) = each(
    ("0,", `a dresser's name is missing: put commas between names, or write "none"`),
    ("0, none", `"none" means that the wing has nobody, so it has to stand alone`),
    ("0, 0", "0 is already in the crew"),
    ("0, #2 Sailor", "#2 Sailor can't be both an actor and a dresser"),
  )

  expect mistake_in("|A 4m|\n#2 Sailor|=L  |\nleft crew: {names}") == "line 6: {message}"
}

table AfterHash | typed: Str {
  nothing       | ""
  name          | "Ada"
  spaced_name   | " Ada"
  number        | "2 Sailor"
  wide_number   | "\u{ff12} Sailor"
  spaced_number | " 2 Sailor"
  second_hash   | " # Ada"
  mark          | "!Ada"
  headings      | "Scene"
}

test "a row that begins with # is left out only by ##, and kept only by a digit" (
  before: [Blank],
  after: [Blank],
) {
  hashes = each("#", "##", "###")
  rest = each(AfterHash.all)
  row = before.map(blank => blank.typed).join("") + "{hashes}{rest.typed}|=L  |"
  lines = "|A 4m|\nEve|=L  |\n{row}{after.map(blank => blank.typed).join("")}{each("", "\r")}\n"
  if hashes != "#" {
    expect parse(preamble + lines) == parse(preamble + "|A 4m|\nEve|=L  |")
  } else if rest is not :number | :wide_number {
    expect mistake_in(lines).starts_with("line 6: write ## to leave this row out")
  } else if after.all(blank => blank == :space) {
    expect parse(preamble + lines).actors.map(actor => actor.name) == ["Eve", "#{rest.typed}"]
  } else {
    expect parse(preamble + lines) fails :at_line(6, :unclosed_row)
  }
}

test "a row that begins with # needn't be readable to be left out, or refused" {
  rest = each(concat(["Ada\t|=x|"]), concat([" Zo", [0xeb], "|=L  |\t"]), concat([" |"]))
  above = preamble + "|A 4m|\nEve|=L  |\n"
  expect parse(concat([above, "\t##", rest])) == parse(above)
  expect parse(concat([above, "\t#", rest])) fails :at_line(6, :doubtful_row)
}

test "on a line that doesn't end with |, a comment's # stands alone" {
  expect mistake_in("|A 4m|\nEve|=L  |\n{each("#", "# Cy is cut | for now", "## Cy|=L")}")
    == "nothing"
  expect parse(each("#note", "##note")) fails :at_line(1, :unknown_line)
  expect parse(each("#Cy|=L", "##Cy|=L")) fails :at_line(1, :unclosed_row)
}
