// Routes the packs as well as can be done if each swap is considered alone.
//
// Packs flow from the start of the show to its end, through a node for each need's entrance and one
// for its exit. Only one arc joins those two, so only one pack can cover the need.

import ./clock { Seconds }
import ./flow { Arc, Cost }
import ./needs { Link, Need }
import ./plan { Route, Swap }

pub data Draft {
  routes: List<Route> = [],
  cost: Cost,
  swap_before: Map<Size, Swap> = Map(),  // by need
  swap_after: Map<Size, Swap> = Map(),
}

// A link, with a time chosen for its swap.
pub data TimedLink { link: Link, starts: Seconds }

pub fn best(needs: [Need], links: [TimedLink], packs: Size) -> Draft {
  sink = entrance_node(needs.size)
  steps = steps_of(needs, links, sink)
  found = flow.cheapest(steps.map(step => step.arc), sink, packs)
  var draft = Draft { cost: found.cost }
  for path in found.paths {
    var route = Route { first_wearer: needs[need_at(steps[path[0]].arc.to)].actor }
    for at in path {
      swap = steps[at].swap else continue
      route.swaps.push(swap)
      draft.swap_after[need_at(steps[at].arc.from)] = swap
      draft.swap_before[need_at(steps[at].arc.to)] = swap
    }

    draft.routes.push(route)
  }

  draft
}

type Step { arc: Arc, swap: Swap? = none }

// A pack starts at an actor's first need and ends at a last one. That loses nothing, since an actor
// who would wear a spare from the start, or to the end, could keep one pack instead.
fn steps_of(needs: [Need], links: [TimedLink], sink: Size) -> List<Step> {
  var steps = List<Step>()
  for at, need in needs {
    if need.previous is none {
      steps.push(Step { arc: Arc { from: 0, to: entrance_node(at) } })
    }

    saving = Cost { unmiked: -1, unmiked_seconds: need.enters - need.exits }
    steps.push(Step { arc: Arc { from: entrance_node(at), to: exit_node(at), cost: saving } })

    kept_until = need.next.map(next => entrance_node(next)) else sink
    steps.push(Step { arc: Arc { from: exit_node(at), to: kept_until } })
  }

  for TimedLink { link, starts } in links {
    swap = link.window.swap_at(starts)
    cost = Cost { swaps: 1, crossings: if swap.off_in == swap.on_in { 0 } else { 1 } }
    arc = Arc { from: exit_node(link.from_need), to: entrance_node(link.to_need), cost }
    steps.push(Step { arc, swap })
  }

  steps
}

fn entrance_node(need: Size) -> Size { 2 * need + 1 }
fn exit_node(need: Size) -> Size { 2 * need + 2 }
fn need_at(node: Size) -> Size { (node - 1) / 2 }
