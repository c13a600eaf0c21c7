// Searches for the best plan, by branch and bound.
//
// A draft keeps every rule but one: it may fit an actor's next pack before they're rid of the last.
// Either that fitting has to be later or the removal has to be earlier, so both are tried.
//
// If that plan wants more dressers than a wing has, a second search also tries each way to settle
// who gets them. If it can't finish, its best draft is improved a stretch at a time.

import ./draft { Draft, TimedLink }
import ./flow { Cost }
import ./handover
import ./needs { Link, Need }
import ./plan { Plan, Swap }
import ./repair { Repairer }
import ./shortage { Ruling }
import ./show { Crew, Show, Wing }
import ./timetable

pub data Outcome {
  plan: Plan,
  may_cover_more: Size,  // at most this many more appearances, had the search gone on
  lost_to_crew: Size,    // this many more would be covered without the crew lines
}

// The search can be exponential, so it settles for the best plan so far after about this many
// steps, which take a few seconds. They aren't timed, so a chart always gets the same plan.
const default_effort = 50_000_000

// A part of the search. Its limits are on an actor's pause before a need, and on one wing.
type Branch {
  fit_from: Map<(Size, Wing), Int> = Map(),
  free_before: Map<(Size, Wing), Int> = Map(),
  rulings: List<Ruling> = [],
  least_cost: Cost,
}

// An actor is fitted for a need in a wing before they can be there without their last pack.
type Clash { need: Size, wing: Wing, free_at: Int }

pub fn make_plan(show: Show, effort: Size = default_effort) -> Outcome {
  claim identical(result.plan.show, show)

  all_needs = needs.find(show)
  links = needs.links(show, all_needs)
  ideal = search(show, none, all_needs, links, none, effort)
  var best = retime_for_own_clashes(ideal.best, all_needs, show)
  var fewest_unmiked = ideal.fewest_unmiked
  if show.crew is some(crew) and shortage.is_short_handed(crew, best.swap_before.values()) {
    found = search_for_crew(show, crew, all_needs, links, effort)
    best = timetable.move_up_swaps(found.best, show, crew, all_needs)
    fewest_unmiked = max(fewest_unmiked, found.fewest_unmiked)
  }

  Outcome {
    plan: Plan.checked(show, best.routes) else panic("the planner broke a rule"),
    may_cover_more: best.cost.unmiked - fewest_unmiked,
    lost_to_crew: max(best.cost.unmiked - ideal.best.cost.unmiked, 0),
  }
}

// The best draft that a search found with no clash or shortage, and a bound on those it didn't
// reach.
type Found { best: Draft, is_cut_short: Bool, fewest_unmiked: Int }

fn search_for_crew(
  show: Show,
  crew: Crew,
  all_needs: [Need],
  links: [Link],
  effort: Size,
) -> Found {
  staffed = links.filter(link => link.window.is_staffed_by(crew))
  var repairer = Repairer(show, crew, all_needs, staffed)
  var found = search(show, crew, all_needs, staffed, repairer.first_draft(), effort / 4)
  if found.is_cut_short {
    found.best = repairer.improve(found.best, effort - effort / 4)
  }

  found
}

fn search(
  show: Show,
  crew: Crew?,
  all_needs: [Need],
  links: [Link],
  take to_beat: Draft?,
  effort: Size,
) -> Found {
  var branches: List<Branch> = [Branch { least_cost: Cost {} }]
  var best = to_beat, effort_left: Int = effort
  while best is none or effort_left > 0 {
    branch = branches.pop() else break
    timed = links.filter_map(link => branch.choose_time(link, all_needs, show))
    candidate = draft.best(all_needs, timed, show.packs)
    effort_left -= (all_needs.size + links.size) * (candidate.routes.size + branch.rulings.size)
      + branches.size
    if best.map(known => candidate.cost < known.cost) else true {
      if crew is some(dressers) and shortage.tightest(candidate, dressers) is some(tightest) {
        for ruling in tightest.rulings() {
          rulings = branch.rulings + [ruling]
          branches.push(Branch { ..branch, rulings, least_cost: candidate.cost })
        }

        // Repair is better at finding good drafts, so this effort goes into raising the bound.
        put_most_promising_last(edit branches)
        continue
      }

      clashes = find_clashes(candidate, all_needs, show)
      if not clashes.is_empty() {
        branches.append(branch.split(clashes, candidate.cost))
        continue
      }

      branches.retain(other => other.least_cost < candidate.cost)
      best = candidate
    }

    // That line of search has ended, so take up the most promising one next.
    put_most_promising_last(edit branches)
  }

  found = best else panic("a branch with no swaps left has no clashes")
  fewest_unmiked = branches.map(branch => branch.least_cost.unmiked).min() else found.cost.unmiked
  Found { best: found, is_cut_short: not branches.is_empty(), fewest_unmiked }
}

fn put_most_promising_last(edit branches: List<Branch>) {
  branches.sort_with((a, b) => a.least_cost > b.least_cost)
}

// A branch may delay a fitting for a removal that its final draft doesn't have. So this starts
// again from the earliest times, and delays only for the draft's own clashes.
fn retime_for_own_clashes(best: Draft, all_needs: [Need], show: Show) -> Draft {
  var branch = Branch { least_cost: best.cost }
  loop {
    candidate = best.retimed(link => {
      branch.choose_time(link, all_needs, show) else panic("no swap gets later than it was")
    })

    clashes = find_clashes(candidate, all_needs, show)
    if clashes.is_empty() { return candidate }
    for Clash { need, wing, free_at } in clashes { branch.fit_from[(need, wing)] = free_at }
  }
}

// A swap starts as early as the branch allows, which leaves the crew the most time in hand.
fn Branch.choose_time(self, link: Link, all_needs: [Need], show: Show) -> TimedLink? {
  window = link.window
  var starts: Int = window.earliest
  if @fit_from.get((link.to_need, window.on_in)) is some(free_at) {
    starts = window.earliest_for_taker(free_at, show.timing)
  }

  starts = try shortage.first_start(@rulings, link, starts)
  if all_needs[link.from_need].next is some(next) {
    for wing in Wing.all {
      limit = @free_before.get((next, wing)) else continue
      if handover.giver_free_at(window.swap_at(starts), wing, show) >= limit { return none }
    }
  }

  TimedLink { link, starts }
}

// The last of these, which delays every fitting, is tried first.
fn Branch.split(self, clashes: [Clash], least_cost: Cost) -> List<Branch> {
  var parts = List<Branch>(), delayed = Branch { ..self, least_cost }
  for Clash { need, wing, free_at } in clashes {
    var hurried = delayed
    hurried.free_before[(need, wing)] = free_at
    parts.push(hurried)
    delayed.fit_from[(need, wing)] = free_at
  }

  parts.push(delayed)
  parts
}

fn find_clashes(candidate: Draft, all_needs: [Need], show: Show) -> List<Clash> {
  candidate.swap_before.filter_map((need, fitting) => {
    removal = try candidate.swap_after.get(try all_needs[need].previous)
    if handover.is_off_in_time(removal, fitting, show) { return none }
    Clash {
      need,
      wing: fitting.on_in,
      free_at: handover.giver_free_at(removal, fitting.on_in, show),
    }
  })
}
