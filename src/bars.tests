import ./reading { message_for, problem_in, show_of }

fn bars_of(lines: Str) -> List<Appearance> { show_of(lines).actors[0].appearances }

fn times_of(lines: Str) -> List<(Int, Int)> {
  bars_of(lines).map(bar => (Int(bar.enters), Int(bar.exits)))
}

test "a bar lasts from its first column to its last, letters and all" {
  lines = """
        | Inn  10m |
    Ada | L==R  --L|
    """

  expect times_of(lines) == [(60, 300), (420, 600)]
}

test "times are rounded toward more time onstage" {
  lines = """
        | Inn 1m |
    Ada | =L     |
    """

  expect times_of(lines) == [(7, 23)]
}

test "a bar runs on through scenes and blocks, at each scene's own scale" {
  lines = """
        |A 4m|B 4s|
    Ada |  ==|====|
        |C 4h|
    ADA |-L  |
    """

  expect times_of(lines) == [(120, 7444)]
}

test "an actor may leave as a scene ends and come back as the next begins" {
  lines = """
        |A 4m|B 4m|
    Ada |  =L|R=L |
    """

  expect times_of(lines) == [(120, 240), (240, 420)]
}

test "a bar with any speaking stroke is a speaking appearance" {
  bars = bars_of("""
        | Harbor   14m |
    Ada |==L --L --=--R|
    """)

  expect bars.map(bar => bar.is_speaking) == [true, false, true]
}

test "an actor enters where they last left, unless a letter says otherwise" {
  bars = bars_of("""
        | Inn  10m |
    Ada |=L =R L=R |
    """)

  expect bars.map(bar => bar.entry_wing) == [none, :left, :left]
  expect bars.map(bar => bar.exit_wing) == [:left, :right, :right]
}

test "mistakes in bars name the actor and the scene" {
  (cell, message) = each(
    ("==x     ", `expected =, -, L, R or a space, but found "x"`),
    ("==L", "the scene's width is 3 here, but 8 in its heading"),
    ("== ==L  ", "a bar has to end with L or R, for the exit side"),
    ("     ===", "a bar has to end with L or R, for the exit side"),
    ("LR      ", "a bar needs = or - between its letters"),
    ("==L==R  ", "leave a space after an exit letter"),
  )

  lines = """
        | Inn 6m |
    Ada |{cell}| <- here
    """

  expect message_for(lines) == "Ada in Inn: {message}"
}

test "two bars can't overlap once they're rounded to seconds" {
  lines = """
        | Inn 1s |
    Ada |=L =L   | <- here
    """

  expect problem_in(lines) == :bad_bar("Ada", "Inn", :too_close)
}

test "a bar can't skip a block" {
  lines = """
        |A 4m|
    Ada |  ==| <- here
    Ben |    |
        |B 4m|
    {each("", "Ben |    |")}
        |C 4m|
    Ada |=L  |
    """

  expect message_for(lines) == "Ada in A: a bar has to end with L or R, for the exit side"
}
