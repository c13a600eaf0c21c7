import ./reading { Typed, here, message_for, problem_in, show_of, typed }
import ./show { Crew }

// Crew lines

// An actor can be called None, whatever the crew lines say.
fn crew_in(lines: Str) -> Crew? {
  show = show_of("""
    {lines}
         |A 4m|
    None |=L  |
    """)

  show.crew
}

test "dressers keep their order and spelling, and a wing may have none" {
  lines = """
    Right  Crew : sam,Mary  JO ,\u{a0}Zoë
    left crew: {each("none", "NONE", "None")}
    """

  expect crew_in(lines) == Crew { left: [], right: ["sam", "Mary  JO", "Zoë"] }
  expect crew_in("left crew: none\nright crew: none") == Crew { left: [], right: [] }
  expect crew_in("") is none
}

test "one crew line needs the other" {
  crew = each("Jo", "none")
  expect crew_in("left crew: {crew}") fails :missing_setting(:right_crew)
  expect crew_in("right crew: {crew}") fails :missing_setting(:left_crew)
}

test "a dresser's name can't be empty" {
  crew = each("", ",", "Jo,", ", Jo", "Jo, ,Sam", "Jo, \u{200b}")
  expect problem_in("left crew:{crew} <- here") == :unnamed_dresser
}

test "other mistakes in crew lines" {
  expect problem_in("left crew: {each("Jo, none", "NONE, Jo", "none, none")} <- here")
    == :none_among_dressers
  expect problem_in("{each("crew", "left_crew")}: Jo <- here") == :unknown_line

  given_twice = """
    left crew: {each("Jo", "none")}
    left crew: Jo <- here
    """

  expect message_for(given_twice) == `"left crew" was already given`
}

test "a dresser is named once, however the name is typed" {
  again = each("Mary Jo", "MARY  JO", "Mary\u{a0}J\u{200b}o")
  in_one_wing = "left crew: Mary Jo, {again} <- here"
  in_both_wings = """
    right crew: Mary Jo
    left crew: Pat, {again} <- here
    """

  expect message_for(each(in_one_wing, in_both_wings)) == "{again} is already in the crew"
}

test "a dresser with an actor's name is reported at the later line" {
  cell = each("=L  ", "    ")
  crew_first = """
    left crew: Jo, ADA
        |A 4m|
    Ada |{cell}| <- here
        |A 4m|
    Ada |{cell}|
    """

  actor_first = """
        |A 4m|
    Ada |{cell}|
    right crew: Jo, ADA <- here
        |A 4m|
    Ada |{cell}|
    """

  expect message_for(crew_first) == "Ada can't be both an actor and a dresser"
  expect message_for(actor_first) == "ADA can't be both an actor and a dresser"
}

// What a dresser can be called

// What a crew line's entry is made of. No run of letters here spells a barred word.
type Role = letters | barred_word | digit | divider | unseen | stray

table Piece    | role: Role   | typed: Str {
  plain        | :letters     | "Jo"
  accented     | :letters     | "\u{e9}"
  accent_apart | :letters     | "E\u{301}"
  chinese      | :letters     | "花"
  hindi        | :letters     | "सीता"
  none_word    | :barred_word | "None"
  nobody_word  | :barred_word | "NO\u{200b}BODY"
  and_word     | :barred_word | "and"
  two          | :digit       | "2"
  arabic_two   | :digit       | "\u{662}"
  space        | :divider     | " "
  no_break     | :divider     | "\u{a0}"
  period       | :divider     | "."
  hyphen       | :divider     | "-"
  firm_hyphen  | :divider     | "\u{2011}"
  straight     | :divider     | "'"
  curly        | :divider     | "’"
  zero_width   | :unseen      | "\u{200b}"
  ampersand    | :stray       | "&"
  dash         | :stray       | "\u{2014}"
  wide_comma   | :stray       | "\u{ff0c}"
  emoji        | :stray       | "🤒"
  lone_accent  | :stray       | "2\u{301}"
}

Piece is Typed {
  fn text(self) -> Str { @typed }
}

fn Piece.is_blank(self) -> Bool { self is :space | :no_break | :zero_width }

fn are_fit_for_a_name(pieces: [Piece]) -> Bool {
  roles = pieces.map(piece => piece.role).filter(role => role != :unseen)
  words = roles.split_where(role => role == :divider)
  not roles.has(:stray) and not words.any(word => word.size == 1 and word[0] == :barred_word)
}

type FewPieces = List<Piece> where it.size <= 5

test "a crew has only names, and any name can be in it" (more: FewPieces) {
  pieces = [each(Piece.all)] + more
  name = unicode.trim(typed(pieces))
  lines = """
    left crew: Kit
    right crew: Pat, {name}, Sam
    """

  inked = pieces.filter(piece => not piece.is_blank())
  if inked.is_empty() {
    expect problem_in(lines + here) == :unnamed_dresser
  } else if inked == [Piece.none_word] {
    expect problem_in(lines + here) == :none_among_dressers
  } else if inked[0].role is :letters | :barred_word and are_fit_for_a_name(pieces) {
    expect crew_in(lines)?.right == ["Pat", name, "Sam"]
  } else {
    expect message_for(lines + here).starts_with("\"{name}\" isn't a dresser's name")
  }
}

test "only a period, a hyphen, an apostrophe or a space may divide a dresser's name" {
  mark = each((`!"#$%&'()*+-./:;<=>?@[\]^_{}~ ‘’“”·` + "`\u{2010}\u{2013}").char_list())
  name = "Jo{mark}Pat"
  if mark is '.' | '-' | '\u{2010}' | '\'' | '‘' | '’' | ' ' {
    expect crew_in("left crew: {name}\nright crew: none")?.left == [name]
  } else {
    expect message_for("left crew: {name} <- here").contains("isn't a dresser's name")
  }
}

test "a bad name is reported only if its line has no other mistake" {
  (crew, message) = each(
    ("0,", `a dresser's name is missing: put commas between names, or write "none"`),
    ("0, none", `"none" means that the wing has nobody, so it has to stand alone`),
    ("0, 0", "0 is already in the crew"),
    ("0, #2 Sailor", "#2 Sailor can't be both an actor and a dresser"),
  )

  lines = """
              |A 4m|
    #2 Sailor |=L  |
    left crew: {crew} <- here
    """

  expect message_for(lines) == message
}

// Finding a dresser by name

fn dresser_in(lines: Str, name: Str) -> Dresser? {
  show = show_of("""
    {lines}
        |A 4m|
    Ada |=L  |
    """)

  find(show, name)
}

test "a dresser is found however the name is typed, and keeps the crew line's spelling" {
  lines = "left crew: Sam, Mary  Jo\nright crew: pat, Zoë"
  expect dresser_in(lines, each("Mary Jo", " mary   JO ", "Mary\u{a0}J\u{200b}o"))
    == Dresser { name: "Mary  Jo", wing: :left }
  expect dresser_in(lines, "Pat") == Dresser { name: "pat", wing: :right }
  expect dresser_in(lines, "ZOE\u{308}") == Dresser { name: "Zoë", wing: :right }
}

test "only a whole name on a crew line is a dresser" {
  name = each("Kim", "Ada", "Mary", "MaryJo", "Zoe", "Zoë, Mary Jo", "none", "")
  expect dresser_in(each("", "left crew: Zoë, Mary Jo\nright crew: none"), name) is none
}
