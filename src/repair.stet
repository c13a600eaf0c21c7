// Finds good drafts that a crew can carry out, with no promise that they're the best.

import random { Rng }
import ./clock
import ./draft { Draft }
import ./flow { Cost }
import ./needs { Link, Need }
import ./show { Crew, Show }
import ./timetable { Timetable }

// The most swaps that are booked afresh at a time. On musicals, 12 to 32 did about equally well.
const most_cleared = 16

// Swaps compete for a dresser when their deadlines are within a few swaps' lengths, so those are
// the ones to try in other orders. On musicals, 0 and 3 did about equally well, and 20 did worse.
const deadline_blur_in_swaps = 3

pub type Repairer {
  show: read Show,
  crew: read Crew,
  needs: [Need],
  links: [Link],
  rng: Rng,
  steps_taken: Int = 0,  // weighted to take about as long as the planner's
}

// The seed is fixed, so a chart always gets the same plan.
pub fn Repairer.new(show: Show, crew: Crew, needs: [Need], links: [Link]) -> Repairer {
  Repairer { show, crew, needs, links, rng: random.new(0) }
}

pub fn Repairer.first_draft(edit self) -> Draft {
  found = @fill(Timetable(@show, @crew, @needs), @links, draft.cost_with_no_packs(@needs))
  found else panic("no draft is worse than one that covers nobody")
}

// This is a large neighborhood search. It gains in each part of a long show separately, where
// branch and bound would have to try their combinations.
pub fn Repairer.improve(edit self, take best: Draft, effort: Size) -> Draft {
  var current = best
  while @steps_taken < effort {
    link = @rng.choice(@links) else break

    // At first the later aims may get worse, since that can open the way to covering someone else.
    var limit = copy current.cost
    if @steps_taken < effort / 2 { limit.unmiked_seconds = Int.max_value() }
    current = @redo_around(link.window.earliest, current, limit) else continue
    if current.cost < best.cost { best = current }
  }

  best
}

// Clears the swaps that are nearest to a time, and fills that stretch of the show again.
fn Repairer.redo_around(edit self, time: Int, current: Draft, limit: Cost) -> Draft? {
  distances = current.swap_before.map((_, swap) => (swap.starts - time).abs()).sorted()
  reach = distances.get(@rng.below(most_cleared)) else clock.last_second
  var booked = Timetable(@show, @crew, @needs)
  booked.add_all(current)
  booked.keep((_, swap) => (swap.starts - time).abs() > reach)

  nearby = @links.filter(
    link => link.window.earliest <= time + reach and time - reach <= link.window.latest
  )
  @fill(booked, nearby + current.all_links(), limit)
}

// Books as many of a draft's swaps as fit, and drafts again from the links that are still possible.
// This ends, since each round drops a link for good, or else moves up a swap of the same draft.
// It gives up once the cost is above `limit`.
fn Repairer.fill(edit self, take booked: Timetable, take links: List<Link>, limit: Cost) -> Draft? {
  @rng.shuffle(edit links)
  loop {
    possible = links.filter_map(link => booked.earliest(link))
    candidate = draft.best(@needs, possible, @show.packs)
    @steps_taken += 4 * links.size + (8 * @needs.size + possible.size) * candidate.routes.size
    if candidate.cost > limit { return none }

    wanted = @roughly_by_urgency(candidate.all_links())
    booked.keep((link, _) => wanted.has(link))

    var all_fit = true
    for link in wanted {
      if not booked.book(link) { all_fit = false }
    }

    if all_fit { return booked.apply_to(candidate) }
    links = possible.map(timed => timed.link)
  }
}

// Swaps whose deadlines are close come in a different order each time.
fn Repairer.roughly_by_urgency(edit self, links: [Link]) -> List<Link> {
  ranked = links.map(link => {
    blur = @rng.between(0, deadline_blur_in_swaps * link.window.length)
    (link.window.latest + blur, link)
  })

  ranked.sorted_by(((rank, _)) => rank).map(((_, link)) => link)
}
