// Lists the jobs of one wing's crew, or of one dresser, in order of time.

import unicode
import ./clock { stopwatch }
import ./plan { Job, Plan, Swap }
import ./show { Dresser, Show, Wing }

table Column   | heading: Str   | alignment: unicode.Align {
  start        | "Start"        | :right
  done         | "Done"         | :right
  scene        | "Scene"        | :left
  pack         | "Pack"         | :right
  who          | "Who"          | :left
  instruction  | "Job"          | :left
  partner      | "With"         | :left
  first_due_on | "First due on" | :left
}

pub fn write(plan: Plan, wing: Wing) -> Text {
  left_out: List<Column> = if plan.show.crew is none { [:who, :partner] } else { [:partner] }
  "STAGE {wing.name.upper_ascii()} SWAPS\n" + write_jobs(plan, wing, plan.jobs(wing), left_out)
}

pub fn write_for(plan: Plan, dresser: Dresser) -> Text {
  title = "Jobs for {dresser.name}, stage {dresser.wing.name}\n"
  title + write_jobs(plan, dresser.wing, plan.jobs_of(dresser), left_out: [:who])
}

fn write_jobs(plan: Plan, wing: Wing, jobs: [Job], left_out: [Column]) -> Text {
  if jobs.is_empty() { return "None.\n" }

  columns = Column.all.filter(column => not left_out.has(column))
  var rows: List<List<Text>> = [columns.map(column => "{column.heading}")]
  for job in jobs {
    rows.push(columns.map(column => column.cell(plan, wing, job)))
  }

  unicode.format_table(rows, columns.map(column => column.alignment))
}

fn Column.cell(self, plan: Plan, wing: Wing, job: Job) -> Text {
  swap = job.swap
  match self {
    :start => stopwatch(swap.starts)
    :done => stopwatch(swap.ends)
    :scene => plan.show.scene_at(swap.starts).name
    :pack => "{job.pack + 1}"
    :who => job.dresser else panic("with a crew, every job has a dresser")
    :instruction => instruction(plan.show, swap, wing)
    :partner => plan.partner(job, wing) else ""
    :first_due_on => first_due_on(plan.show, swap)
  }
}

fn instruction(show: Show, swap: Swap, wing: Wing) -> Text {
  giver = show.actors[swap.giver].name
  taker = show.actors[swap.taker].name
  if swap.off_in == swap.on_in { return "Off {giver}, onto {taker}" }
  if swap.off_in == wing {
    return "Off {giver}, CARRY {swap.on_in.name.upper_ascii()} for {taker}"
  }

  "FROM {swap.off_in.name.upper_ascii()} (off {giver}), onto {taker}"
}

// Whichever of the two enters next, which shows the crew how much time they have in hand.
fn first_due_on(show: Show, swap: Swap) -> Text {
  giver = show.actors[swap.giver]
  taker = show.actors[swap.taker]
  taker_enters = taker.next_entrance(swap.ends) else panic("a swap is for a later appearance")
  if giver.next_entrance(swap.ends) is some(time) and time < taker_enters {
    return "{giver.name} at {stopwatch(time)}"
  }

  "{taker.name} at {stopwatch(taker_enters)}"
}
