// Lists the jobs of one wing's crew, in order of time.

import unicode
import ./clock { stopwatch }
import ./plan { Job, Plan, Swap }
import ./show { Show, Wing }

const who_column = 4

pub fn write(plan: Plan, wing: Wing) -> Text {
  title = "STAGE {wing.name.upper_ascii()} SWAPS\n"
  jobs = plan.jobs(wing)
  if jobs.is_empty() { return title + "None.\n" }

  var rows: List<List<Text>> = [["Start", "Done", "Scene", "Pack", "Job", "First due on"]]
  if plan.show.crew is not none { rows[0].insert(who_column, "Who") }
  for Job { pack, swap, dresser } in jobs {
    var row: List<Text> = [
      stopwatch(swap.starts),
      stopwatch(swap.ends),
      plan.show.scene_at(swap.starts).name,
      "{pack + 1}",
      job(plan.show, swap, wing),
      first_due_on(plan.show, swap),
    ]

    if dresser is some(name) { row.insert(who_column, name) }
    rows.push(row)
  }

  title + unicode.format_table(rows, [:right, :right, :left, :right])
}

fn job(show: Show, swap: Swap, wing: Wing) -> Text {
  giver = show.actors[swap.giver].name
  taker = show.actors[swap.taker].name
  if swap.off_in == swap.on_in { return "Off {giver}, onto {taker}" }
  if swap.off_in == wing {
    return "Off {giver}, CARRY {swap.on_in.name.upper_ascii()} for {taker}"
  }

  "FROM {swap.off_in.name.upper_ascii()} (off {giver}), onto {taker}"
}

// Whichever of the two enters next, which shows the crew how much time they have in hand.
fn first_due_on(show: Show, swap: Swap) -> Text {
  giver = show.actors[swap.giver]
  taker = show.actors[swap.taker]
  taker_enters = taker.next_entrance(swap.ends) else panic("a swap is for a later appearance")
  if giver.next_entrance(swap.ends) is some(time) and time < taker_enters {
    return "{giver.name} at {stopwatch(time)}"
  }

  "{taker.name} at {stopwatch(taker_enters)}"
}
