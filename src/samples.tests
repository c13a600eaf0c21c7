// Charts that several files of tests use.

// It has two dressers in each wing, and README.md shows it.
pub const harbor: Str = embed "../examples/harbor.txt"

// With one pack, Zoë's first appearance has no microphone. A column is a minute.
pub const sample = """
  packs: 1
  change: 1m
  cross: 30s
      | Harbor 12m | Inn   11m |
  Ada |==L   -L    |           |
  Ben |       R==R |           |
  Zoë |       =L   |   R====L  |
  """

// Jo has two swaps to do, and the one that could start later is due first.
pub const one_urgent_swap = """
  packs: 2
  change: 2m
  cross: 1m
  left crew: Jo
  right crew: Pat

  Scene | Harbor 12m | Inn 8m |
  Ada   |==L         |        |
  Ben   |===L  ------|-L      |
  Cora  |          L=|===L    |
  Dev   |---L  =====L|        |
  """

// There are three swaps on the left, and the first two overlap.
pub const overlapping_swaps = """
  packs: 2
  change: 2m
  cross: 1m
  left crew: Sam, Jo
  right crew: Pat

  Scene | Harbor 12m | Inn 8m |
  Ada   |==L         |        |
  Ben   |===L        |        |
  Cora  |     L==L   |        |
  Dev   |      L=====|===L    |
  Elif  |           L|====R   |
  """
