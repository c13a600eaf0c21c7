// Finds the cheapest paths through a network, no two of which share an arc: a minimum-cost flow, by
// successive shortest paths. The graph library's costs are u32s, which can't hold four ranked aims.

// A draft's cost counts the appearances that it leaves with no microphone, their seconds, its swaps
// and its crossings. An arc's or a flow's is what it adds to those, which is negative for a saving.
//
// Costs compare field by field, so no saving in a later field makes up for an earlier one.
pub data Cost { unmiked: Int = 0, unmiked_seconds: Int = 0, swaps: Int = 0, crossings: Int = 0 }

pub Cost is Ordered

// Arcs lead from lower nodes to higher ones, so there are no cycles.
pub data Arc { from: Size, to: Size, cost: Cost = Cost {} } where from < to

// Each path is a list of positions in the list of arcs.
pub data Flow { paths: List<List<Size>>, cost: Cost }

// Returns at most `max_paths` paths from node 0 to `sink`, the last node. It adds a path only if
// that lowers the cost.
pub fn cheapest(arcs: [Arc], sink: Size, max_paths: Size) -> Flow {
  touching = arcs_by_node(arcs, sink)
  var ways: List<Way?> = List.filled(sink + 1, none)
  var is_used = List.filled(arcs.size, false), cost = Cost {}
  for _ in 0..max_paths {
    ways = cheapest_ways(arcs, touching, is_used, ways)
    way = ways[sink] else break
    if way.cost >= Cost {} { break }

    cost = cost.plus(way.cost)
    var node = sink
    while ways[node]?.last_arc is some(at) {
      node = if is_used[at] { arcs[at].to } else { arcs[at].from }
      is_used[at] = not is_used[at]
    }
  }

  Flow { paths: split_into_paths(arcs, is_used, sink), cost }
}

type Way { cost: Cost, last_arc: Size? }

// The cheapest way to each node, where going back along a used arc refunds its cost.
//
// Costs can be negative, so this is Dijkstra's algorithm on how much each has risen since the
// `previous` round. The first round has no arc to go back along, and takes the nodes in order.
fn cheapest_ways(
  arcs: [Arc],
  touching: [List<Size>],
  is_used: [Bool],
  previous: [Way?],
) -> List<Way?> {
  var ways: List<Way?> = List.filled(touching.size, none)
  var is_settled = List.filled(touching.size, false), queue = Heap<(Cost, Size)>()
  ways[0] = Way { cost: Cost {}, last_arc: none }
  queue.push((Cost {}, 0), (a, b) => a < b)
  while queue.pop((a, b) => a < b) is some((_, node)) {
    if is_settled[node] { continue }

    is_settled[node] = true
    so_far = ways[node]?.cost else panic("only a node that's been reached is queued")
    for at in touching[node] {
      arc = arcs[at]
      next = if is_used[at] { arc.from } else { arc.to }
      if is_settled[next] { continue }  // That includes an arc that only leads here.

      cost = if is_used[at] { so_far.minus(arc.cost) } else { so_far.plus(arc.cost) }
      if ways[next] is some(known) and known.cost <= cost { continue }

      ways[next] = Way { cost, last_arc: at }
      rise = previous[next].map(way => cost.minus(way.cost)) else Cost {}
      queue.push((rise, next), (a, b) => a < b)
    }
  }

  ways
}

fn arcs_by_node(arcs: [Arc], sink: Size) -> List<List<Size>> {
  var touching = List.filled(sink + 1, List<Size>())
  for at, arc in arcs {
    touching[arc.from].push(at)
    touching[arc.to].push(at)
  }

  touching
}

fn split_into_paths(arcs: [Arc], is_used: [Bool], sink: Size) -> List<List<Size>> {
  var leaving = List.filled(sink + 1, List<Size>()), paths = List<List<Size>>()
  for at, arc in reverse arcs {
    if is_used[at] { leaving[arc.from].push(at) }
  }

  while not leaving[0].is_empty() {
    var path = List<Size>(), node: Size = 0
    while leaving[node].pop() is some(at) {
      path.push(at)
      node = arcs[at].to
    }

    paths.push(path)
  }

  paths
}

pub fn Cost.plus(self, other: Cost) -> Cost {
  Cost {
    unmiked: @unmiked + other.unmiked,
    unmiked_seconds: @unmiked_seconds + other.unmiked_seconds,
    swaps: @swaps + other.swaps,
    crossings: @crossings + other.crossings,
  }
}

fn Cost.minus(self, other: Cost) -> Cost {
  Cost {
    unmiked: @unmiked - other.unmiked,
    unmiked_seconds: @unmiked_seconds - other.unmiked_seconds,
    swaps: @swaps - other.swaps,
    crossings: @crossings - other.crossings,
  }
}
