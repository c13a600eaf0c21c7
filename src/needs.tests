import ./chart

const sample = """
  packs: 1
  change: 1s
  cross: 1s
      | Harbor         20s |
  Ada |=L   -L          =L |
  Ben |          L=L       |
  Cy  |  --L               |
  """

test "only speaking appearances need a microphone" {
  expect find(chart.parse(sample)) == [
    Need { actor: 0, appearance: 0, enters: 0, exits: 2, next: 2 },
    Need { actor: 1, appearance: 0, enters: 10, exits: 13 },
    Need { actor: 0, appearance: 2, enters: 17, exits: 19, previous: 0 },
  ]
}

test "a pack can be given up before a silent appearance or after it" {
  show = chart.parse(sample)
  found = links(show, find(show))
  expect found.map(link => (link.from_need, link.to_need)) == [(0, 1), (0, 1), (1, 2)]
  expect found.map(link => (link.window.earliest, link.window.latest)) == [(2, 4), (7, 9), (13, 16)]
}
