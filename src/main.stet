import cli
import io
import ./chart
import ./dressers
import ./planner
import ./report
import ./show { Dresser }

// Plans how a cast can share too few body microphones. It reads a chart like this one from CHART,
// or from standard input:
//
// packs: 1
// change: 1m30s
// cross: 45s
// Scene | Harbor 12m | Inn 8m |
// Ada   |====L   ----|--R     |
// Ben   |        R===|=====L  |
//
// = is speaking, - is silent, and L or R is a side. Each bar ends with its exit side.
// Every actor needs a row under the first headings, even a blank one.
//
// To plan for the dressers that you have, with a name on every job, add both of these lines.
// Write "none" for a wing that has nobody.
//
// left crew: Jo, Sam
// right crew: Pat
//
// Then --for NAME prints a short copy for that dresser: any warning about missing microphones, and
// their own jobs, with whom they meet when a pack crosses.
//
// It exits with 1 if a speaking appearance has no microphone, and 2 if it can't read the chart or
// NAME isn't in the crew.
data Options {
  chart: cli.FileOrDash?,
  packs: Size?,    // plan for N packs, in place of any "packs:" line
  dresser: Text?,  // print one dresser's jobs, in place of the full report
}

Options is cli.Cli {
  chart as "CHART", packs as "--packs N", dresser as "--for NAME"
}

const some_unmiked: u8 = 1
const bad_input: u8 = 2
const output_lost: u8 = 3

fn main() -> u8 {
  options = cli.read<Options>("micswap") catch e { return cli.report(e) }
  text = (io.reader_or_stdin(options.chart?.path()).read_all()) catch e {
    return io.report(bad_input, "micswap: {e}")
  }

  show = chart.parse(text, options.packs) catch mistake {
    io.print_error("micswap: {mistake.message()}")
    return bad_input
  }

  // Planning can take minutes, so a wrong name is refused before it starts.
  var dresser: Dresser? = none
  if options.dresser is some(name) {
    dresser = dressers.find(show, name)
    if dresser is none {
      io.print_error("micswap: {name} is not in the crew")
      return bad_input
    }
  }

  outcome = planner.make_plan(show)
  page = if dresser is some(one) { report.write_for(outcome, one) } else { report.write(outcome) }
  io.write_stdout(page) catch e {
    return io.report(output_lost, "micswap: the plan wasn't all written: {e}")
  }

  if outcome.plan.unmiked().is_empty() { 0 } else { some_unmiked }
}
