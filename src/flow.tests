fn arc(from: Size, to: Size, unmiked: Int) -> Arc { Arc { from, to, cost: Cost { unmiked } } }

test "a second path can undo part of the first" {
  arcs = [arc(0, 1, -5), arc(0, 2, -1), arc(1, 2, -1), arc(1, 3, -1), arc(2, 3, -5)]
  expect cheapest(arcs, 3, 0) == Flow { paths: [], cost: Cost {} }
  expect cheapest(arcs, 3, 1) == Flow { paths: [[0, 2, 4]], cost: Cost { unmiked: -11 } }
  expect cheapest(arcs, 3, each(2, 1 << 40))
    == Flow { paths: [[0, 3], [1, 4]], cost: Cost { unmiked: -12 } }
}

test "a path that saves nothing isn't used" {
  expect cheapest([arc(0, 1, -1), arc(0, 1, 0)], 1, 2).paths == [[0]]
}

test "an earlier aim outranks any amount of a later one" {
  costly = Arc { from: 0, to: 1, cost: Cost { unmiked: -2, swaps: 1_000_000 } }
  expect cheapest([arc(0, 1, -1), costly], 1, 1).paths == [[1]]
}
