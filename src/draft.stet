// Routes the packs as well as can be done if each swap is considered alone.
//
// Packs flow from the start of the show to its end, through a node for each need's entrance and one
// for its exit. Only one arc joins those two, so only one pack can cover the need.

import ./clock { Seconds }
import ./flow { Arc, Cost }
import ./needs { Link, Need }
import ./plan { Route, Swap }

pub data Draft {
  routes: List<Route> = [],
  links: List<List<Link>> = [],  // the one behind each swap of each route
  cost: Cost,
  swap_before: Map<Size, Swap> = Map(),  // by need
  swap_after: Map<Size, Swap> = Map(),
}

// A link, with a time chosen for its swap.
pub data TimedLink { link: Link, starts: Seconds }

pub fn best(needs: [Need], links: [TimedLink], packs: Size) -> Draft {
  sink = entrance_node(needs.size)
  steps = steps_of(needs, links, sink)
  found = flow.cheapest(steps.map(step => step.arc), sink, packs)
  var draft = Draft { cost: cost_with_no_packs(needs).plus(found.cost) }
  for path in found.paths {
    first_wearer = needs[need_at(steps[path[0]].arc.to)].actor
    draft.add_route(first_wearer, path.filter_map(at => links[try steps[at].link]))
  }

  draft
}

pub fn cost_with_no_packs(needs: [Need]) -> Cost {
  Cost { unmiked: needs.size, unmiked_seconds: needs.sum(need => Int(need.exits - need.enters)) }
}

pub fn Draft.all_links(self) -> List<Link> { @links.flat_map(links => links) }

// The same swaps, at other times.
pub fn Draft.retimed(self, choose_time: fn(Link) -> TimedLink) -> Draft {
  var draft = Draft { cost: @cost }
  for pack, route in @routes {
    draft.add_route(route.first_wearer, @links[pack].map(link => choose_time(link)))
  }

  draft
}

fn Draft.add_route(edit self, first_wearer: Size, links: [TimedLink]) {
  var route = Route { first_wearer }
  for TimedLink { link, starts } in links {
    swap = link.window.swap_at(starts)
    route.swaps.push(swap)
    @swap_after[link.from_need] = swap
    @swap_before[link.to_need] = swap
  }

  @routes.push(route)
  @links.push(links.map(timed => timed.link))
}

type Step { arc: Arc, link: Size? = none }

// A pack starts at an actor's first need and ends at a last one. That loses nothing, since an actor
// who would wear a spare from the start, or to the end, could keep one pack instead.
fn steps_of(needs: [Need], links: [TimedLink], sink: Size) -> List<Step> {
  var steps = List<Step>()
  for at, need in needs {
    if need.previous is none {
      steps.push(Step { arc: Arc { from: 0, to: entrance_node(at) } })
    }

    saving = Cost { unmiked: -1, unmiked_seconds: need.enters - need.exits }
    steps.push(Step { arc: Arc { from: entrance_node(at), to: exit_node(at), cost: saving } })

    kept_until = need.next.map(next => entrance_node(next)) else sink
    steps.push(Step { arc: Arc { from: exit_node(at), to: kept_until } })
  }

  for at, timed in links {
    link = timed.link
    cost = Cost { swaps: 1, crossings: if link.window.off_in == link.window.on_in { 0 } else { 1 } }
    arc = Arc { from: exit_node(link.from_need), to: entrance_node(link.to_need), cost }
    steps.push(Step { arc, link: at })
  }

  steps
}

fn entrance_node(need: Size) -> Size { 2 * need + 1 }
fn exit_node(need: Size) -> Size { 2 * need + 2 }
fn need_at(node: Size) -> Size { (node - 1) / 2 }
