// Writes a plan for the crew, with the bad news first.

import unicode
import ./clock { stopwatch }
import ./pack_chart
import ./plan { Plan }
import ./planner { Outcome }
import ./show { Dresser, Wing }
import ./swap_list

pub fn write(outcome: Outcome) -> Text {
  claim result.starts_with(if outcome.plan.mikes_every_line() { "Every" } else { "!!!" })

  plan = outcome.plan
  var sections: List<Text> = [summary(plan), pack_chart.write(plan)]
  if not plan.routes.is_empty() { sections.push(first_fittings(plan)) }
  for wing in Wing.all { sections.push(swap_list.write(plan, wing)) }
  coverage(outcome) + "\n" + sections.join("\n")
}

// A copy may be all of the plan that its dresser sees, so it keeps the bad news.
pub fn write_for(outcome: Outcome, dresser: Dresser) -> Text {
  claim result.starts_with(if outcome.plan.mikes_every_line() { "Jobs" } else { "!!!" })

  jobs = swap_list.write_for(outcome.plan, dresser)
  if outcome.plan.unmiked().is_empty() { jobs } else { coverage(outcome) + "\n" + jobs }
}

fn coverage(outcome: Outcome) -> Text {
  claim result.starts_with(if outcome.plan.mikes_every_line() { "Every" } else { "!!!" })

  show = outcome.plan.show
  unmiked = outcome.plan.unmiked().sorted_by(((_, bar)) => bar.enters)
  if unmiked.is_empty() { return "Every speaking appearance has a microphone.\n" }

  count = unmiked.size.with_noun("SPEAKING APPEARANCE HAS", "SPEAKING APPEARANCES HAVE")
  var rows = List<List<Text>>()
  for (actor, bar) in unmiked {
    times = "{stopwatch(bar.enters)} to {stopwatch(bar.exits)}"
    rows.push(["!!!", show.actors[actor].name, times, "enters in {show.scene_at(bar.enters).name}"])
  }

  var text = "!!!  {count} NO MICROPHONE\n!!!\n{unicode.format_table(rows, [])}"
  if outcome.lost_to_crew > 0 {
    text.add("\nWith enough dressers, {outcome.lost_to_crew} more could be covered.\n")
  }

  if outcome.may_cover_more > 0 {
    text.add(
      "\nThe search was cut short. Another plan might cover up to {outcome.may_cover_more} more.\n"
    )
  }

  text
}

fn summary(plan: Plan) -> Text {
  packs = "{plan.routes.size} of {plan.show.packs.with_noun("pack", "packs")}"
  swaps = plan.routes.sum(route => route.swaps.size).with_noun("swap", "swaps")
  timing = plan.show.timing
  "{packs} in use, with {swaps}. "
    + "A change takes {stopwatch(timing.change)} and a crossing {stopwatch(timing.cross)}.\n"
}

fn first_fittings(plan: Plan) -> Text {
  var text = "BEFORE THE SHOW\n"
  for pack, route in plan.routes {
    text.add("Pack {pack + 1} onto {plan.show.actors[route.first_wearer].name}\n")
  }

  text
}
