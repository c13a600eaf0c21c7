import server/scenarios { CommandResult, run_command }
import ./samples { sample }

// Runs the program on a simulated machine, whose only file is show.txt.
pub fn run(arguments: Str, input: Str = "", show_txt: Str = "") -> CommandResult {
  files: [(Str, [u8])] = [("show.txt", show_txt)]
  var ended: CommandResult? = none
  scenarios.run(main, autostart: false, files: files, () => {
    ended = run_command(arguments, input: input)
  })

  ended else panic("the scene runs the command")
}

pub fn all_miked(stdout: Str) -> CommandResult { CommandResult { exit_code: 0, stdout } }

pub fn some_missing(stdout: Str) -> CommandResult { CommandResult { exit_code: 1, stdout } }

pub fn refusal(message: Str) -> CommandResult {
  CommandResult { exit_code: 2, stderr: "micswap: {message}\n" }
}

const sample_plan = """
  !!!  1 SPEAKING APPEARANCE HAS NO MICROPHONE
  !!!
  !!!  Zoë  7:00 to 9:00  enters in Harbor

  1 of 1 pack in use, with 2 swaps. A change takes 1:00 and a crossing 0:30.

  CHART BY MICROPHONE
  = speaking   - silent   . worn offstage   * swap   ! speaking with no microphone

               | Harbor 12m | Inn   11m |
               |0:00        |12:00      |
  NO MIC  Zoë  |       !L   |           |
  Pack 1  Ada  |==L**       |           |
          Ben  |   **..R==R*|           |
          Zoë  |           *|...R====L..|

  BEFORE THE SHOW
  Pack 1 onto Ada

  STAGE LEFT SWAPS
  Start  Done  Scene   Pack  Job                           First due on
   3:00  4:30  Harbor     1  Off Ada, CARRY RIGHT for Ben  Ada at 6:00

  STAGE RIGHT SWAPS
  Start   Done  Scene   Pack  Job                            First due on
   3:00   4:30  Harbor     1  FROM LEFT (off Ada), onto Ben  Ada at 6:00
  11:00  12:00  Harbor     1  Off Ben, onto Zoë              Zoë at 15:00

  """

test "it plans a chart from a file or from standard input" with scenarios {
  expect run("show.txt", show_txt: sample) == some_missing(sample_plan)
  expect run(each("", "-"), sample) == some_missing(sample_plan)
}

test "the help describes the crew lines" with scenarios {
  expect run("--help").stdout.contains("left crew: Jo, Sam\nright crew: Pat\n")
}

test "the help describes --for" with scenarios {
  expect run("--help").stdout.contains("--for NAME  print one dresser's jobs")
}

const lighthouse: [u8] = embed "../examples/lighthouse.txt"
pub const readme: [u8] = embed "../README.md"

test "the example gets the plan that README.md shows" with scenarios {
  ended = run("", lighthouse.utf8_lossy())
  expect ended.exit_code == 1 and readme.contains(lighthouse)
  expect readme.contains("```\n{ended.stdout}```\n")
}

test "with enough packs, it says so and succeeds" with scenarios {
  ended = run("--packs 5 show.txt", show_txt: sample)
  expect ended.exit_code == 0
  expect ended.stdout.starts_with("Every speaking appearance has a microphone.\n\n3 of 5 packs")
  expect ended.stdout.ends_with("STAGE LEFT SWAPS\nNone.\n\nSTAGE RIGHT SWAPS\nNone.\n")
}

test "with no packs, every speaking appearance is listed" with scenarios {
  expect run("show.txt --packs 0", show_txt: sample).stdout.starts_with("""
    !!!  4 SPEAKING APPEARANCES HAVE NO MICROPHONE
    !!!
    !!!  Ada  0:00 to 3:00    enters in Harbor
    !!!  Ben  7:00 to 11:00   enters in Harbor
    !!!  Zoë  7:00 to 9:00    enters in Harbor
    !!!  Zoë  15:00 to 21:00  enters in Inn
    """)
}

const without_packs = """
  change: 2m
  cross: 1m

  Scene |Harbor 10m|
  Ada   |==L       |
  Ben   |      R==R|
  """

test "--packs takes the place of a packs line, whether or not there is one" with scenarios {
  input = each("", "packs: 0\n", "packs: 5\n") + without_packs
  stdout = """
    Every speaking appearance has a microphone.

    1 of 1 pack in use, with 1 swap. A change takes 2:00 and a crossing 1:00.

    CHART BY MICROPHONE
    = speaking   - silent   . worn offstage   * swap   ! speaking with no microphone

                 |Harbor 10m|
                 |0:00      |
    Pack 1  Ada  |==L***    |
            Ben  |   ***R==R|

    BEFORE THE SHOW
    Pack 1 onto Ada

    STAGE LEFT SWAPS
    Start  Done  Scene   Pack  Job                           First due on
     3:00  6:00  Harbor     1  Off Ada, CARRY RIGHT for Ben  Ben at 6:00

    STAGE RIGHT SWAPS
    Start  Done  Scene   Pack  Job                            First due on
     3:00  6:00  Harbor     1  FROM LEFT (off Ada), onto Ben  Ben at 6:00

    """

  expect run("--packs 1", input) == all_miked(stdout)
}

test "with neither --packs nor a packs line, the chart is refused" with scenarios {
  expect run("", without_packs) == refusal(`the chart needs a line such as "packs: 4"`)
}

test "a malformed or repeated packs line is refused, even with --packs" with scenarios {
  options = each("", "--packs 1")
  (lines, message) = each(
    ("packs: many\n", `line 1: expected something like "packs: 4"`),
    ("packs: 1\npacks: 1\n", `line 2: "packs" was already given`),
  )

  expect run(options, lines + without_packs) == refusal(message)
}

test "a chart that can't be read gets no plan" with scenarios {
  expect run("", sample.replace("R==R", "R==="))
    == refusal("line 6: Ben in Harbor: a bar has to end with L or R, for the exit side")

  expect run("gone.txt") == refusal(`"gone.txt": no such file or folder`)
  expect run("show.txt --packs -1", show_txt: sample).exit_code == 2
}
