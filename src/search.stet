// Searches for the best draft, by branch and bound.
//
// A draft can have two kinds of flaw, and each splits its branch into parts that don't have it.
// - In a clash, an actor's next pack is fitted before they're rid of the last. Either that fitting
//   has to be later or the removal has to be earlier, so both are tried.
// - In a shortage, a wing has more jobs than dressers. Each way to settle who gets them is tried.

import ./draft { Draft, TimedLink }
import ./flow { Cost }
import ./handover
import ./needs { Link, Need }
import ./shortage { Ruling, Shortage }
import ./show { Crew, Show, Wing }

pub data Search {
  show: read Show,
  needs: [Need],
  links: [Link],

  // This stands in for the show's own crew, since every show is first planned without one.
  crew_to_fit: read Crew?,
}

pub data Found {
  best: Draft,  // of those with no flaw
  is_cut_short: Bool,
  fewest_unmiked: Int,  // no draft leaves fewer, even in the branches that weren't reached
}

// A part of the search. Its limits are on an actor's pause before a need, and on one wing.
type Branch {
  fit_from: Map<(Size, Wing), Int> = Map(),
  free_before: Map<(Size, Wing), Int> = Map(),
  rulings: List<Ruling> = [],
  least_cost: Cost,
}

// An actor is fitted for a need in a wing before they can be there without their last pack.
pub type Clash { need: Size, wing: Wing, free_at: Int }

type Verdict = no_better | short_handed(Shortage) | clashing(List<Clash>) | best_so_far

// It stops once it has used up `effort`, but not before it has a draft with no flaw.
pub fn Search.run(self, take to_beat: Draft?, effort: Size) -> Found {
  var branches: List<Branch> = [Branch { least_cost: Cost {} }]
  var best = to_beat, effort_left: Int = effort
  while best is none or effort_left > 0 {
    branch = branches.pop() else break
    candidate = @best_draft_in(branch)
    effort_left -= @effort_of(branch, candidate, branches.size)
    match @judge(candidate, best?.cost) {
      :no_better => put_most_promising_last(edit branches)

      // Repair is better at finding good drafts for a crew, so this effort raises the bound.
      :short_handed(tightest) => {
        branches.append(branch.split_by_shortage(tightest, candidate.cost))
        put_most_promising_last(edit branches)
      }

      // These go last as they are, so the search follows them down to a draft with no clash.
      :clashing(clashes) => branches.append(branch.split_by_clashes(clashes, candidate.cost))
      :best_so_far => {
        branches.retain(other => other.least_cost < candidate.cost)
        put_most_promising_last(edit branches)
        best = candidate
      }
    }
  }

  found = best else panic("a branch with no swaps left has no clashes")
  fewest_unmiked = branches.map(branch => branch.least_cost.unmiked).min() else found.cost.unmiked
  Found { best: found, is_cut_short: not branches.is_empty(), fewest_unmiked }
}

fn put_most_promising_last(edit branches: List<Branch>) {
  branches.sort_with((a, b) => a.least_cost > b.least_cost)
}

fn Search.best_draft_in(self, branch: Branch) -> Draft {
  timed = @links.filter_map(link => branch.choose_time(link, @needs, @show))
  draft.best(@needs, timed, @show.packs)
}

// Trying a branch takes about one pass over the needs and links for each pack that's routed and
// each ruling that's kept, and one over the branches that are waiting.
fn Search.effort_of(self, branch: Branch, candidate: Draft, waiting: Size) -> Int {
  (@needs.size + @links.size) * (candidate.routes.size + branch.rulings.size) + waiting
}

fn Search.judge(self, candidate: Draft, to_beat: Cost?) -> Verdict {
  if to_beat is some(cost) and candidate.cost >= cost { return :no_better }
  if @crew_to_fit is some(crew) and shortage.tightest(candidate, crew) is some(tightest) {
    return :short_handed(tightest)
  }

  clashes = find_clashes(candidate, @needs, @show)
  if clashes.is_empty() { :best_so_far } else { :clashing(clashes) }
}

fn Branch.split_by_shortage(self, tightest: Shortage, least_cost: Cost) -> List<Branch> {
  tightest.rulings().map(ruling => Branch { ..self, rulings: @rulings + [ruling], least_cost })
}

// The last of these, which delays every fitting, is tried first.
fn Branch.split_by_clashes(self, clashes: [Clash], least_cost: Cost) -> List<Branch> {
  var parts = List<Branch>(), delayed = Branch { ..self, least_cost }
  for Clash { need, wing, free_at } in clashes {
    var hurried = delayed
    hurried.free_before[(need, wing)] = free_at
    parts.push(hurried)
    delayed.fit_from[(need, wing)] = free_at
  }

  parts.push(delayed)
  parts
}

pub fn find_clashes(candidate: Draft, all_needs: [Need], show: Show) -> List<Clash> {
  candidate.swap_before.filter_map((need, fitting) => {
    removal = try candidate.swap_after.get(try all_needs[need].previous)
    if handover.is_off_in_time(removal, fitting, show) { return none }
    Clash {
      need,
      wing: fitting.on_in,
      free_at: handover.giver_free_at(removal, fitting.on_in, show),
    }
  })
}

// A swap starts as early as the branch allows, which leaves the crew the most time in hand.
fn Branch.choose_time(self, link: Link, all_needs: [Need], show: Show) -> TimedLink? {
  window = link.window
  var starts: Int = window.earliest
  if @fit_from.get((link.to_need, window.on_in)) is some(free_at) {
    starts = window.earliest_for_taker(free_at, show.timing)
  }

  starts = try shortage.first_start(@rulings, link, starts)
  if all_needs[link.from_need].next is some(next) {
    for wing in Wing.all {
      limit = @free_before.get((next, wing)) else continue
      if handover.giver_free_at(window.swap_at(starts), wing, show) >= limit { return none }
    }
  }

  TimedLink { link, starts }
}

// A branch may delay a fitting for a removal that its final draft doesn't have. So this starts
// again from the earliest times, and delays only for the draft's own clashes.
pub fn retime_for_own_clashes(best: Draft, all_needs: [Need], show: Show) -> Draft {
  var branch = Branch { least_cost: best.cost }
  loop {
    candidate = best.retimed(link => {
      branch.choose_time(link, all_needs, show) else panic("no swap gets later than it was")
    })

    clashes = find_clashes(candidate, all_needs, show)
    if clashes.is_empty() { return candidate }
    for Clash { need, wing, free_at } in clashes { branch.fit_from[(need, wing)] = free_at }
  }
}
