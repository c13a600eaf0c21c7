// When swaps happen, and how their times are printed.

import server/scenarios
import ../main { all_miked, run, some_missing }

// Ada leaves 22.5 seconds in, and Ben enters at 37.5. B and C are too narrow for their start times.
const over_an_hour = """
  packs: 1
  change: 14s
  cross: 1m

  Scene|Inn 1m  |A 1h|B 4m|C 4m|
  Ada  |==L     |    |    |    |
  Ben  |     L==|==--|--R |    |
  Cora |        |    |    |R==R|

  """

test "times round toward the stage and show hours, in a file saved on Windows" with scenarios {
  show_txt = "\u{feff}" + over_an_hour.replace("\n", "\r\n")
  stdout = """
    Every speaking appearance has a microphone.

    1 of 1 pack in use, with 2 swaps. A change takes 0:14 and a crossing 1:00.

    CHART BY MICROPHONE
    = speaking   - silent   . worn offstage   * swap   ! speaking with no microphone

                  |Inn 1m  |A 1h|B 4m|C 4m|
                  |0:00    |1:00|    |    |
    Pack 1  Ada   |==L**   |    |    |    |
            Ben   |   **L==|==--|--R*|    |
            Cora  |        |    |   *|R==R|

    BEFORE THE SHOW
    Pack 1 onto Ada

    STAGE LEFT SWAPS
    Start  Done  Scene  Pack  Job                First due on
     0:23  0:37  Inn       1  Off Ada, onto Ben  Ben at 0:37

    STAGE RIGHT SWAPS
      Start     Done  Scene  Pack  Job                 First due on
    1:04:00  1:04:14  B         1  Off Ben, onto Cora  Cora at 1:05:00

    """

  expect run("show.txt", show_txt: show_txt) == all_miked(stdout)
}

test "with no packs, the warning has the same times, and nobody is fitted" with scenarios {
  stdout = """
    !!!  3 SPEAKING APPEARANCES HAVE NO MICROPHONE
    !!!
    !!!  Ada   0:00 to 0:23        enters in Inn
    !!!  Ben   0:37 to 1:04:00     enters in Inn
    !!!  Cora  1:05:00 to 1:09:00  enters in C

    0 of 0 packs in use, with 0 swaps. A change takes 0:14 and a crossing 1:00.

    CHART BY MICROPHONE
    = speaking   - silent   . worn offstage   * swap   ! speaking with no microphone

                  |Inn 1m  |A 1h|B 4m|C 4m|
                  |0:00    |1:00|    |    |
    NO MIC  Ada   |!!L     |    |    |    |
            Ben   |     L!!|!!--|--R |    |
            Cora  |        |    |    |R!!R|

    STAGE LEFT SWAPS
    None.

    STAGE RIGHT SWAPS
    None.

    """

  expect run("--packs 0 -", over_an_hour) == some_missing(stdout)
}

test "an actor's next pack goes on once their last is off" with scenarios {
  input = """
    packs: 2
    change: 2m
    cross: 1m

    Scene|Harbor 16m      |
    Ada  |===L       L===L|
    Ben  |      L========L|
    Cora |====L           |
    """

  stdout = """
    Every speaking appearance has a microphone.

    2 of 2 packs in use, with 2 swaps. A change takes 2:00 and a crossing 1:00.

    CHART BY MICROPHONE
    = speaking   - silent   . worn offstage   * swap   ! speaking with no microphone

                  |Harbor 16m      |
                  |0:00            |
    Pack 1  Ada   |===L**          |
            Ben   |    **L========L|
    Pack 2  Cora  |====L.**        |
            Ada   |      **...L===L|

    BEFORE THE SHOW
    Pack 1 onto Ada
    Pack 2 onto Cora

    STAGE LEFT SWAPS
    Start  Done  Scene   Pack  Job                 First due on
     4:00  6:00  Harbor     1  Off Ada, onto Ben   Ben at 6:00
     6:00  8:00  Harbor     2  Off Cora, onto Ada  Ada at 11:00

    STAGE RIGHT SWAPS
    None.

    """

  expect run("", input) == all_miked(stdout)
}
