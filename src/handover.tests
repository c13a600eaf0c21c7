import ./chart

// When a swap can start, between Ada's first exit and Ben's last entrance. A column is a second.
fn starts(ada: Str, ben: Str) -> (Int, Int)? {
  show = chart.parse("packs: 1\nchange: 3s\ncross: 2s\n| Harbor   14s |\nAda|{ada}|\nBen|{ben}|")
  taker = break_before(show, 1, show.actors[1].appearances.size - 1)
  found = try window(break_after(show, 0, 0), taker, show.timing)
  (found.earliest, found.latest)
}

test "in one wing, a swap takes the changing time" {
  expect starts("=L            ", "     L=L      ") == (2, 2)
  expect starts("=L            ", "    L=L       ") is none
}

test "between wings, it takes the crossing time too" {
  expect starts("=L            ", "       R=L    ") == (2, 2)
  expect starts("=L            ", "      R=L     ") is none
}

test "a first entrance with no letter may be on the far side" {
  ada = each("=L            ", "=R            ")
  expect starts(ada, "       =L     ") == (2, 2)
  expect starts(ada, "      =L      ") is none
}

test "both actors are offstage from start to finish" {
  expect starts("=L      -L    ", "---L        =L") == (4, 5)
  expect starts("=L    -L      ", "---L        =L") is none
}

test "an actor who changes wings is left the time to" {
  expect starts("=L            ", "-R         L=L") == (4, 8)
  expect starts("=L      R-L   ", "           L=L") == (2, 3)
}

test "actors can cross while the pack does" {
  expect starts("=L     R-L    ", "-L     R=L    ") == (2, 2)
}
