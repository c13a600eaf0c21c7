import ./reading { Blank, here, message_for, problem_in, show_of, typed }

// Text that can't be read

test "text that can't be lined up or printed is refused" {
  expect problem_in("|\tInn 6m | <- here") == :tab
  expect problem_in("| \u{1b}[2J 6m | <- here") == :control_character
  expect problem_in(concat([[0xff], here])) == :not_utf8
}

// Line breaks

// The lines that are tried below come after these.
const eve = """
      |A 4m|
  Eve |=L  |

  """

fn cast_of(lines: Str) -> List<Text> { show_of(lines).actors.map(actor => actor.name) }

test "an actor's row doesn't vanish into the comment above it" {
  expect problem_in(eve + "# The sailors\rBen|=L  | <- here") == :line_break
}

// Unicode's mandatory line breaks.
const line_ends: [Str] = ["\n", "\r\n", "\r", "\u{b}", "\u{c}", "\u{85}", "\u{2028}", "\u{2029}"]

test "however a line ends, the next row is read or the chart is refused" {
  above = each("", "#", "# A\tnote", "## A note", "## Cy|=L  |", "##Cy|=L  |", "Ada|=L  |")
  end = each(line_ends)
  cast = cast_of(eve + "{above}{end}Ben|=L  |") catch _ {
    expect not end.has('\n')
    return
  }

  expect cast.has("Ben")
}

// Comments, and rows that begin with #

test "a name that begins with # and a digit isn't a comment" {
  lines = """
              |A 4m|
    ## Ada    |=L  |
    #2 Sailor |=L  |
    ####
    """

  expect cast_of(lines) == ["#2 Sailor"]
}

table AfterHash | typed: Str {
  nothing       | ""
  name          | "Ada"
  spaced_name   | " Ada"
  number        | "2 Sailor"
  wide_number   | "\u{ff12} Sailor"
  spaced_number | " 2 Sailor"
  second_hash   | " # Ada"
  mark          | "!Ada"
  headings      | "Scene"
}

test "a row that begins with # is left out only by ##, and kept only by a digit" (
  before: [Blank],
  after: [Blank],
) {
  hashes = each("#", "##", "###")
  rest = each(AfterHash.all)
  row = "{typed(before)}{hashes}{rest.typed}|=L  |{typed(after)}{each("", "\r")}"
  if hashes != "#" {
    expect show_of(eve + "{row}\n") == show_of(eve.trim_end())
  } else if rest is not :number | :wide_number {
    expect message_for(eve + "{row} <- here\n").starts_with("write ## to leave this row out")
  } else if after.all(blank => blank == :space) {
    expect cast_of(eve + "{row}\n") == ["Eve", "#{rest.typed}"]
  } else {
    expect problem_in(eve + "{row} <- here\n") == :unclosed_row
  }
}

test "a row that begins with # needn't be readable to be left out, or refused" {
  rest = each(concat(["Ada\t|=x|"]), concat([" Zo", [0xeb], "|=L  |\t"]), concat([" |"]))
  expect show_of(concat([eve, "\t##", rest])) == show_of(eve)
  expect problem_in(concat([eve, "\t#", rest, here])) == :doubtful_row
}

test "on a line that doesn't end with |, a comment's # stands alone" {
  expect cast_of(eve + each("#", "# Cy is cut | for now", "## Cy|=L")) == ["Eve"]
  expect problem_in(each("#note", "##note") + here) == :unknown_line
  expect problem_in(each("#Cy|=L", "##Cy|=L") + here) == :unclosed_row
}
