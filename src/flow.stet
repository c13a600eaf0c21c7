// Finds the cheapest paths through a network, no two of which share an arc: a minimum-cost flow, by
// successive shortest paths. The graph library's costs are u32s, which can't hold four ranked aims.

// Costs compare field by field, so no saving in a later field makes up for an earlier one.
pub data Cost { unmiked: Int = 0, unmiked_seconds: Int = 0, swaps: Int = 0, crossings: Int = 0 }

pub Cost is Ordered

// Arcs lead from lower nodes to higher ones, so there are no cycles.
pub data Arc { from: Size, to: Size, cost: Cost = Cost {} } where from < to

// Each path is a list of positions in the list of arcs.
pub data Flow { paths: List<List<Size>>, cost: Cost }

// Returns at most `max_paths` paths from node 0 to `sink`, the last node. It adds a path only if
// that lowers the cost. It's quickest when the arcs are in order of their `from`.
pub fn cheapest(arcs: [Arc], sink: Size, max_paths: Size) -> Flow {
  var is_used = List.filled(arcs.size, false), cost = Cost {}
  for _ in 0..max_paths {
    ways = cheapest_ways(arcs, is_used, sink)
    way = ways[sink] else break
    if way.cost >= Cost {} { break }

    cost = cost.plus(way.cost)
    var node = sink
    while ways[node]?.last_arc is some(at) {
      node = if is_used[at] { arcs[at].to } else { arcs[at].from }
      is_used[at] = not is_used[at]
    }
  }

  Flow { paths: split_into_paths(arcs, is_used, sink), cost }
}

type Way { cost: Cost, last_arc: Size? }

// The cheapest way to each node, by Bellman-Ford. Going back along a used arc refunds its cost.
fn cheapest_ways(arcs: [Arc], is_used: [Bool], sink: Size) -> List<Way?> {
  var ways: List<Way?> = List.filled(sink + 1, none), has_changed = true
  ways[0] = Way { cost: Cost {}, last_arc: none }
  while has_changed {
    has_changed = false
    for at, arc in arcs {
      if not is_used[at] and ways[arc.from] is some(way) {
        if improve(edit ways[arc.to], way.cost.plus(arc.cost), at) { has_changed = true }
      }
    }

    for at, arc in reverse arcs {
      if is_used[at] and ways[arc.to] is some(way) {
        if improve(edit ways[arc.from], way.cost.minus(arc.cost), at) { has_changed = true }
      }
    }
  }

  ways
}

fn improve(edit way: Way?, cost: Cost, last_arc: Size) -> Bool {
  if way is some(known) and known.cost <= cost { return false }
  way = Way { cost, last_arc }
  true
}

fn split_into_paths(arcs: [Arc], is_used: [Bool], sink: Size) -> List<List<Size>> {
  var leaving = List.filled(sink + 1, List<Size>()), paths = List<List<Size>>()
  for at, arc in reverse arcs {
    if is_used[at] { leaving[arc.from].push(at) }
  }

  while not leaving[0].is_empty() {
    var path = List<Size>(), node: Size = 0
    while leaving[node].pop() is some(at) {
      path.push(at)
      node = arcs[at].to
    }

    paths.push(path)
  }

  paths
}

fn Cost.plus(self, other: Cost) -> Cost {
  Cost {
    unmiked: @unmiked + other.unmiked,
    unmiked_seconds: @unmiked_seconds + other.unmiked_seconds,
    swaps: @swaps + other.swaps,
    crossings: @crossings + other.crossings,
  }
}

fn Cost.minus(self, other: Cost) -> Cost {
  Cost {
    unmiked: @unmiked - other.unmiked,
    unmiked_seconds: @unmiked_seconds - other.unmiked_seconds,
    swaps: @swaps - other.swaps,
    crossings: @crossings - other.crossings,
  }
}
