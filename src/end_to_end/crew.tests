// Plans for a chart that names its dressers.

import server/scenarios
import ../main { all_miked, readme, refusal, run, some_missing }
import ../samples { harbor, one_urgent_swap, overlapping_swaps, sample }

test "the example with a crew gets the swap lists that README.md shows" with scenarios {
  ended = run("", harbor)
  lists = ended.stdout.cut_text("STAGE LEFT").1 else panic("a plan has swap lists")
  expect ended.exit_code == 0 and readme.contains("```\n{harbor}```\n")
  expect readme.contains("```\nSTAGE LEFT{lists}```\n")
}

test "one dresser does the urgent swap first" with scenarios {
  stdout = """
    Every speaking appearance has a microphone.

    2 of 2 packs in use, with 2 swaps. A change takes 2:00 and a crossing 1:00.

    CHART BY MICROPHONE
    = speaking   - silent   . worn offstage   * swap   ! speaking with no microphone

                  | Harbor 12m | Inn 8m |
                  |0:00        |12:00   |
    Pack 1  Ada   |==L...**    |        |
            Cora  |      **..L=|===L....|
    Pack 2  Ben   |===L**      |        |
            Dev   |    **=====L|........|

    BEFORE THE SHOW
    Pack 1 onto Ada
    Pack 2 onto Ben

    STAGE LEFT SWAPS
    Start  Done  Scene   Pack  Who  Job                 First due on
     4:00  6:00  Harbor     2  Jo   Off Ben, onto Dev   Dev at 6:00
     6:00  8:00  Harbor     1  Jo   Off Ada, onto Cora  Cora at 10:00

    STAGE RIGHT SWAPS
    None.

    """

  expect run("", one_urgent_swap) == all_miked(stdout)
}

test "each job goes to the first free dresser on the crew line" with scenarios {
  stdout = """
    Every speaking appearance has a microphone.

    2 of 2 packs in use, with 3 swaps. A change takes 2:00 and a crossing 1:00.

    CHART BY MICROPHONE
    = speaking   - silent   . worn offstage   * swap   ! speaking with no microphone

                  | Harbor 12m | Inn 8m |
                  |0:00        |12:00   |
    Pack 1  Ada   |==L**       |        |
            Cora  |   **L==L** |        |
            Elif  |         **L|====R...|
    Pack 2  Ben   |===L**      |        |
            Dev   |    **L=====|===L....|

    BEFORE THE SHOW
    Pack 1 onto Ada
    Pack 2 onto Ben

    STAGE LEFT SWAPS
    Start   Done  Scene   Pack  Who  Job                  First due on
     3:00   5:00  Harbor     1  Sam  Off Ada, onto Cora   Cora at 5:00
     4:00   6:00  Harbor     2  Jo   Off Ben, onto Dev    Dev at 6:00
     9:00  11:00  Harbor     1  Sam  Off Cora, onto Elif  Elif at 11:00

    STAGE RIGHT SWAPS
    None.

    """

  expect run("", overlapping_swaps) == all_miked(stdout)
}

test "a dresser doesn't help in the other wing" with scenarios {
  input = """
    packs: 2
    change: 2m
    cross: 1m
    left crew: Jo
    right crew: Pat, Raj

    Scene | Harbor 12m | Inn 8m |
    Ada   |===L        |        |
    Ben   |====L       |        |
    Cora  |      L=====|=L      |
    Dev   |       L=L  |        |
    """

  stdout = """
    !!!  1 SPEAKING APPEARANCE HAS NO MICROPHONE
    !!!
    !!!  Dev  7:00 to 10:00  enters in Harbor

    With enough dressers, 1 more could be covered.

    2 of 2 packs in use, with 1 swap. A change takes 2:00 and a crossing 1:00.

    CHART BY MICROPHONE
    = speaking   - silent   . worn offstage   * swap   ! speaking with no microphone

                  | Harbor 12m | Inn 8m |
                  |0:00        |12:00   |
    NO MIC  Dev   |       L!L  |        |
    Pack 1  Ada   |===L**      |        |
            Cora  |    **L=====|=L......|
    Pack 2  Ben   |====L.......|........|

    BEFORE THE SHOW
    Pack 1 onto Ada
    Pack 2 onto Ben

    STAGE LEFT SWAPS
    Start  Done  Scene   Pack  Who  Job                 First due on
     4:00  6:00  Harbor     1  Jo   Off Ada, onto Cora  Cora at 6:00

    STAGE RIGHT SWAPS
    None.

    """

  expect run("", input) == some_missing(stdout)
}

test "a swap moves to another break while its dresser meets a pack halfway" with scenarios {
  input = """
    packs: 2
    change: 2m
    cross: 1m
    left crew: Jo
    right crew: Pat

    Scene | Harbor 12m | Inn 8m |
    Ada   |==L         |        |
    Ben   |=R  ----R   |        |
    Cora  |--R   ======|==R     |
    Dev   |            |R====R  |
    """

  stdout = """
    Every speaking appearance has a microphone.

    2 of 2 packs in use, with 2 swaps. A change takes 2:00 and a crossing 1:00.

    CHART BY MICROPHONE
    = speaking   - silent   . worn offstage   * swap   ! speaking with no microphone

                  | Harbor 12m | Inn 8m |
                  |0:00        |12:00   |
    Pack 1  Ada   |==L***      |        |
            Cora  |   ***======|==R.....|
    Pack 2  Ben   |=R..----R** |        |
            Dev   |         **.|R====R..|

    BEFORE THE SHOW
    Pack 1 onto Ada
    Pack 2 onto Ben

    STAGE LEFT SWAPS
    Start  Done  Scene   Pack  Who  Job                            First due on
     3:00  6:00  Harbor     1  Jo   Off Ada, CARRY RIGHT for Cora  Cora at 6:00

    STAGE RIGHT SWAPS
    Start   Done  Scene   Pack  Who  Job                             First due on
     3:00   6:00  Harbor     1  Pat  FROM LEFT (off Ada), onto Cora  Cora at 6:00
     9:00  11:00  Harbor     2  Pat  Off Ben, onto Dev               Dev at 12:00

    """

  expect run("", input) == all_miked(stdout)
}

test "a swap that takes no time has no mark, and its dresser can start another at once"
    with scenarios {
  input = """
    packs: 2
    change: 0s
    cross: 1m
    left crew: Jo
    right crew: Pat

    Scene|Harbor 4m   |Inn 4m      |
    Ada  |===========L|            |
    Ben  |  R========R|            |
    Cora |            |L=======L   |
    Dev  |            |   L======L |
    """

  stdout = """
    Every speaking appearance has a microphone.

    2 of 2 packs in use, with 2 swaps. A change takes 0:00 and a crossing 1:00.

    CHART BY MICROPHONE
    = speaking   - silent   . worn offstage   * swap   ! speaking with no microphone

                  |Harbor 4m   |Inn 4m      |
                  |0:00        |4:00        |
    Pack 1  Ada   |===========L|            |
            Cora  |            |L=======L...|
    Pack 2  Ben   |..R========R|***         |
            Dev   |            |***L======L.|

    BEFORE THE SHOW
    Pack 1 onto Ada
    Pack 2 onto Ben

    STAGE LEFT SWAPS
    Start  Done  Scene  Pack  Who  Job                             First due on
     4:00  4:00  Inn       1  Jo   Off Ada, onto Cora              Cora at 4:00
     4:00  5:00  Inn       2  Jo   FROM RIGHT (off Ben), onto Dev  Dev at 5:00

    STAGE RIGHT SWAPS
    Start  Done  Scene  Pack  Who  Job                          First due on
     4:00  5:00  Inn       2  Pat  Off Ben, CARRY LEFT for Dev  Dev at 5:00

    """

  expect run("", input) == all_miked(stdout)
}

test "a wing with nobody has no swaps" with scenarios {
  input = """
    packs: 2
    change: 2m
    cross: 1m
    left crew: Mary Jo
    right crew: none

    Scene | Harbor 12m | Inn 8m |
    Ada   |==R         |        |
    Ben   |===L        |        |
    Cora  |        R===|===R    |
    Dev   |        L===|=L      |
    Elif  |=L          |        |
    """

  stdout = """
    !!!  2 SPEAKING APPEARANCES HAVE NO MICROPHONE
    !!!
    !!!  Ada   0:00 to 3:00  enters in Harbor
    !!!  Elif  0:00 to 2:00  enters in Harbor

    With enough dressers, 1 more could be covered.

    2 of 2 packs in use, with 1 swap. A change takes 2:00 and a crossing 1:00.

    CHART BY MICROPHONE
    = speaking   - silent   . worn offstage   * swap   ! speaking with no microphone

                  | Harbor 12m | Inn 8m |
                  |0:00        |12:00   |
    NO MIC  Ada   |!!R         |        |
            Elif  |!L          |        |
    Pack 1  Ben   |===L**      |        |
            Dev   |    **..L===|=L......|
    Pack 2  Cora  |........R===|===R....|

    BEFORE THE SHOW
    Pack 1 onto Ben
    Pack 2 onto Cora

    STAGE LEFT SWAPS
    Start  Done  Scene   Pack  Who      Job                First due on
     4:00  6:00  Harbor     1  Mary Jo  Off Ben, onto Dev  Dev at 8:00

    STAGE RIGHT SWAPS
    None.

    """

  expect run("", input) == some_missing(stdout)
}

const musical: [u8] = embed "../../examples/musical.txt"
const plan_with_four_a_wing: [u8] = embed "musical_with_four_dressers_a_wing.txt"

test "with four dressers a wing, the musical keeps the plan that it has with any number"
    with scenarios {
  input =
    musical.utf8_lossy().replace("Jo", "Jo, Sam, Kit, Lou").replace("Pat", "Pat, Raj, Tia, Uma")
  expect run("", input) == some_missing(plan_with_four_a_wing.utf8_lossy())
}

test "a mistake in the crew lines gets no plan" with scenarios {
  (lines, message) = each(
    ("left crew: Jo", `the chart needs a line such as "right crew: Pat"`),
    ("left crew: Jo, Sam\nright crew: Pat, JO", "line 5: JO is already in the crew"),
  )

  expect run("", sample.replace("30s\n", "30s\n{lines}\n")) == refusal(message)
}
