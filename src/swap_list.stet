// Lists the jobs of one wing's crew, or of one dresser, in order of time.

import unicode
import ./clock { stopwatch }
import ./plan { Job, Plan, Swap }
import ./show { Dresser, Show, Wing }

const headings: List<Text> = ["Start", "Done", "Scene", "Pack", "Job", "First due on"]
const alignments: [unicode.Align] = [:right, :right, :left, :right]
const who_column = 4
const with_column = 5

pub fn write(plan: Plan, wing: Wing) -> Text {
  title = "STAGE {wing.name.upper_ascii()} SWAPS\n"
  jobs = plan.jobs(wing)
  if jobs.is_empty() { return title + "None.\n" }

  var rows: List<List<Text>> = [headings]
  if plan.show.crew is not none { rows[0].insert(who_column, "Who") }
  for job in jobs {
    var row = cells(plan.show, job, wing)
    if job.dresser is some(name) { row.insert(who_column, name) }
    rows.push(row)
  }

  title + unicode.format_table(rows, alignments)
}

pub fn write_for(plan: Plan, dresser: Dresser) -> Text {
  title = "Jobs for {dresser.name}, stage {dresser.wing.name}\n"
  jobs = plan.jobs_of(dresser)
  if jobs.is_empty() { return title + "None.\n" }

  var rows: List<List<Text>> = [headings]
  rows[0].insert(with_column, "With")
  for job in jobs {
    var row = cells(plan.show, job, dresser.wing)
    row.insert(with_column, plan.partner(job, dresser.wing) else "")
    rows.push(row)
  }

  title + unicode.format_table(rows, alignments)
}

fn cells(show: Show, job: Job, wing: Wing) -> List<Text> {
  swap = job.swap
  [
    stopwatch(swap.starts),
    stopwatch(swap.ends),
    show.scene_at(swap.starts).name,
    "{job.pack + 1}",
    instruction(show, swap, wing),
    first_due_on(show, swap),
  ]
}

fn instruction(show: Show, swap: Swap, wing: Wing) -> Text {
  giver = show.actors[swap.giver].name
  taker = show.actors[swap.taker].name
  if swap.off_in == swap.on_in { return "Off {giver}, onto {taker}" }
  if swap.off_in == wing {
    return "Off {giver}, CARRY {swap.on_in.name.upper_ascii()} for {taker}"
  }

  "FROM {swap.off_in.name.upper_ascii()} (off {giver}), onto {taker}"
}

// Whichever of the two enters next, which shows the crew how much time they have in hand.
fn first_due_on(show: Show, swap: Swap) -> Text {
  giver = show.actors[swap.giver]
  taker = show.actors[swap.taker]
  taker_enters = taker.next_entrance(swap.ends) else panic("a swap is for a later appearance")
  if giver.next_entrance(swap.ends) is some(time) and time < taker_enters {
    return "{giver.name} at {stopwatch(time)}"
  }

  "{taker.name} at {stopwatch(taker_enters)}"
}
