// Finds the best plan that it can, and how much better another could be.
//
// It first searches as if there were enough dressers. If that plan wants more than a wing has, a
// second search fits the crew. If that one can't finish, its best draft is improved by repair.

import ./needs { Link, Need }
import ./plan { Plan }
import ./repair { Repairer }
import ./search { Found, Search }
import ./shortage
import ./show { Crew, Show }
import ./timetable

pub data Outcome {
  plan: Plan,
  may_cover_more: Size,  // at most this many more appearances, had the search gone on
  lost_to_crew: Size,    // this many more would be covered without the crew lines
}

// The search can be exponential, so it settles for the best plan so far after about this many
// steps, which take a few seconds. They aren't timed, so a chart always gets the same plan.
const default_effort = 50_000_000

pub fn make_plan(show: Show, effort: Size = default_effort) -> Outcome {
  claim identical(result.plan.show, show)

  all_needs = needs.find(show)
  links = needs.links(show, all_needs)
  ideal = Search { show, needs: all_needs, links, crew_to_fit: none }.run(none, effort)
  var best = search.retime_for_own_clashes(ideal.best, all_needs, show)
  var fewest_unmiked = ideal.fewest_unmiked
  if show.crew is some(crew) and shortage.is_short_handed(crew, best.swap_before.values()) {
    found = search_for_crew(show, crew, all_needs, links, effort)
    best = timetable.move_up_swaps(found.best, show, crew, all_needs)
    fewest_unmiked = max(fewest_unmiked, found.fewest_unmiked)
  }

  Outcome {
    plan: Plan.checked(show, best.routes) else panic("the planner broke a rule"),
    may_cover_more: best.cost.unmiked - fewest_unmiked,
    lost_to_crew: max(best.cost.unmiked - ideal.best.cost.unmiked, 0),
  }
}

fn search_for_crew(
  show: Show,
  crew: Crew,
  all_needs: [Need],
  links: [Link],
  effort: Size,
) -> Found {
  staffed = links.filter(link => link.window.is_staffed_by(crew))
  var repairer = Repairer(show, crew, all_needs, staffed)
  with_crew = Search { show, needs: all_needs, links: staffed, crew_to_fit: crew }

  // Only the search can show that a draft is the best, but on a full show it seldom finishes, and
  // more effort hardly raises its bound. Repair covers more for the same effort, so it gets most.
  search_effort = effort / 4
  var found = with_crew.run(repairer.first_draft(), search_effort)
  if found.is_cut_short {
    found.best = repairer.improve(found.best, effort - search_effort)
  }

  found
}
