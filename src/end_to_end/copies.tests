// One dresser's copy of the plan, which --for prints.

import server/scenarios
import ../main { all_miked, readme, refusal, run, some_missing }
import ../samples { harbor, one_urgent_swap, overlapping_swaps, sample }

test "a dresser's copy has their jobs, and whom they meet when a pack crosses" with scenarios {
  stdout = """
    Jobs for Pat, stage right
    Start   Done  Scene   Pack  Job                            With     First due on
     4:00   7:00  Harbor     2  FROM LEFT (off Ben), onto Dev  Mary Jo  Dev at 7:00
    12:00  14:00  Inn        2  Off Dev, onto Elif                      Elif at 14:00

    """

  expect run("--for Pat", harbor) == all_miked(stdout)
  expect readme.contains("```\n{stdout}```\n")
}

test "a copy names its dresser as the crew line does" with scenarios {
  stdout = """
    Jobs for Mary Jo, stage left
    Start  Done  Scene   Pack  Job                           With  First due on
     4:00  7:00  Harbor     2  Off Ben, CARRY RIGHT for Dev  Pat   Dev at 7:00

    """

  expect run("--for 'mary  JO'", harbor) == all_miked(stdout)
}

test "a dresser with no jobs is told so" with scenarios {
  stdout = """
    Jobs for Raj, stage right
    None.

    """

  expect run("--for Raj", harbor) == all_miked(stdout)
}

test "a copy leaves out the others' jobs, and keeps a blank With column" with scenarios {
  stdout = """
    Jobs for Sam, stage left
    Start   Done  Scene   Pack  Job                  With  First due on
     3:00   5:00  Harbor     1  Off Ada, onto Cora         Cora at 5:00
     9:00  11:00  Harbor     1  Off Cora, onto Elif        Elif at 11:00

    """

  expect run("--for Sam", overlapping_swaps) == all_miked(stdout)
}

test "--for works with --packs" with scenarios {
  input = one_urgent_swap.replace("packs: 2", "packs: 1")
  stdout = """
    Jobs for Jo, stage left
    Start  Done  Scene   Pack  Job                 With  First due on
     4:00  6:00  Harbor     2  Off Ben, onto Dev         Dev at 6:00
     6:00  8:00  Harbor     1  Off Ada, onto Cora        Cora at 10:00

    """

  expect run("--packs 2 --for Jo", input) == all_miked(stdout)
}

test "every copy begins with who has no microphone, even one with no jobs" with scenarios {
  input = "left crew: Jo, Sam\nright crew: Pat\n{sample}"
  warning = """
    !!!  1 SPEAKING APPEARANCE HAS NO MICROPHONE
    !!!
    !!!  Zoë  7:00 to 9:00  enters in Harbor
    """

  jos_jobs = """
    Start  Done  Scene   Pack  Job                           With  First due on
     3:00  4:30  Harbor     1  Off Ada, CARRY RIGHT for Ben  Pat   Ada at 6:00
    """

  (name, jobs) = each(("Jo", jos_jobs), ("Sam", "None."))
  stdout = "{warning}\n\nJobs for {name}, stage left\n{jobs}\n"
  expect run("--for {name}", input) == some_missing(stdout)
}

test "a copy says what more dressers could cover" with scenarios {
  input = """
    packs: 2
    change: 2m
    cross: 1m
    left crew: Jo
    right crew: Pat

    Scene| Harbor 12m | Inn 8m |
    Ada  |===R        |        |
    Ben  |====L       |        |
    Cora |       L====|===L    |
    Dev  |       L=L  |        |
    """

  stdout = """
    !!!  1 SPEAKING APPEARANCE HAS NO MICROPHONE
    !!!
    !!!  Dev  7:00 to 10:00  enters in Harbor

    With enough dressers, 1 more could be covered.

    Jobs for Jo, stage left
    Start  Done  Scene   Pack  Job                 With  First due on
     5:00  7:00  Harbor     2  Off Ben, onto Cora        Cora at 7:00

    """

  expect run("--for Jo", input) == some_missing(stdout)
}

test "a copy warns of a search that's cut short, even on a tiny show" with scenarios {
  input = """
    packs: 7
    change: 3m
    cross: 1m
    left crew: Jo
    right crew: Pat

    Scene|Harbor 10m|Interval 20m|Inn 10m   |
    A1   |=========L|            |          |
    A2   |=========L|            |          |
    A3   |=========L|            |          |
    A4   |=========L|            |          |
    A5   |=========L|            |          |
    A6   |=========L|            |          |
    A7   |=========L|            |          |
    B1   |          |            |L========L|
    B2   |          |            |L========L|
    B3   |          |            |L========L|
    B4   |          |            |L========L|
    B5   |          |            |L========L|
    B6   |          |            |L========L|
    B7   |          |            |L==L      |
    """

  stdout = """
    !!!  1 SPEAKING APPEARANCE HAS NO MICROPHONE
    !!!
    !!!  B7  30:00 to 34:00  enters in Inn

    With enough dressers, 1 more could be covered.

    The search was cut short. Another plan might cover up to 1 more.

    Jobs for Pat, stage right
    None.

    """

  expect run("--for Pat", input) == some_missing(stdout)
}

test "a name that isn't in the crew gets no plan, and is shown as it was typed" with scenarios {
  name = each("Ada", "Kim", "kim  LEE", "none", "")
  expect run("--for '{name}'", harbor) == refusal("{name} is not in the crew")
}

test "without crew lines, nobody is in the crew" with scenarios {
  input = harbor.replace("left crew: Sam, Mary Jo\nright crew: Pat, Raj\n", "")
  expect run("--for Pat", input) == refusal("Pat is not in the crew")
}

test "a mistake in the chart is reported ahead of a wrong name" with scenarios {
  input = harbor.replace("|==L", "|==X")
  expect run("--for Kim", input)
    == refusal(`line 8: Ada in Harbor: expected =, -, L, R or a space, but found "X"`)
}
