import random

fn arc(from: Size, to: Size, unmiked: Int) -> Arc { Arc { from, to, cost: Cost { unmiked } } }

test "a second path can undo part of the first" {
  arcs = [arc(0, 1, -5), arc(0, 2, -1), arc(1, 2, -1), arc(1, 3, -1), arc(2, 3, -5)]
  expect cheapest(arcs, 3, 0) == Flow { paths: [], cost: Cost {} }
  expect cheapest(arcs, 3, 1) == Flow { paths: [[0, 2, 4]], cost: Cost { unmiked: -11 } }
  expect cheapest(arcs, 3, each(2, 1 << 40))
    == Flow { paths: [[0, 3], [1, 4]], cost: Cost { unmiked: -12 } }
}

test "a path that saves nothing isn't used" {
  expect cheapest([arc(0, 1, -1), arc(0, 1, 0)], 1, 2).paths == [[0]]
}

test "an earlier aim outranks any amount of a later one" {
  costly = Arc { from: 0, to: 1, cost: Cost { unmiked: -2, swaps: 1_000_000 } }
  expect cheapest([arc(0, 1, -1), costly], 1, 1).paths == [[1]]
}

const last_node = 40

fn random_arcs(seed: u32) -> List<Arc> {
  var rng = random.new(seed), arcs = List<Arc>()
  for to in 1..=last_node {
    for from in 0..to {
      if rng.below(3) > 0 { continue }

      cost = Cost {
        unmiked: rng.below(3) - 1,
        unmiked_seconds: rng.below(3) - 1,
        swaps: rng.below(2),
        crossings: rng.below(2),
      }

      arcs.push(Arc { from, to, cost })
    }
  }

  arcs
}

// No field of these networks' costs adds up to 1,000, so this ranks them in the same way.
fn weight(cost: Cost) -> Int {
  ((cost.unmiked * 10_000 + cost.unmiked_seconds) * 10_000 + cost.swaps) * 10_000 + cost.crossings
}

type Move { from: Int, to: Int, weight: Int }

// This is the Bellman-Ford algorithm, which settles unless there's such a cycle.
fn has_cycle_that_saves(moves: [Move]) -> Bool {
  var least = List.filled(last_node + 1, 0)
  for _ in 0..=last_node {
    for move in moves {
      least[move.to] = min(least[move.to], least[move.from] + move.weight)
    }
  }

  moves.any(move => least[move.from] + move.weight < least[move.to])
}

// A flow is the cheapest if no cycle of taking unused arcs and giving back used ones saves
// anything.
test "no rerouting of many paths is cheaper" (seed: u32) {
  arcs = random_arcs(seed)
  max_paths = each(4, 8, 40)
  found = cheapest(arcs, last_node, max_paths)
  for path in found.paths {
    expect arcs[path[0]].from == 0 and arcs[path[path.size - 1]].to == last_node
    for at in 1..path.size { expect arcs[path[at - 1]].to == arcs[path[at]].from }
  }

  used = found.paths.flat_map(path => path)
  expect found.paths.size <= max_paths and Set.of(used).size == used.size
  expect weight(found.cost) == used.sum(at => weight(arcs[at].cost))

  var moves = List<Move>()
  for at, Arc { from, to, cost } in arcs {
    forward = Move { from, to, weight: weight(cost) }
    moves.push(
      if used.has(at) { Move { from: to, to: from, weight: -weight(cost) } } else { forward }
    )
  }

  // These stand for adding a path, and for dropping one.
  if found.paths.size < max_paths { moves.push(Move { from: last_node, to: 0, weight: 0 }) }
  if found.paths.size > 0 { moves.push(Move { from: 0, to: last_node, weight: 0 }) }
  expect not has_cycle_that_saves(moves)
}
