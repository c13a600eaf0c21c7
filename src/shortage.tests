// Each job is on the left, from its first time to its second.
fn are_enough(dressers: Int, times: [(u8, u8)]) -> Bool {
  swaps = times.map(((starts, ends)) => {
    Swap { giver: 0, taker: 1, starts, ends, off_in: :left, on_in: :left }
  })

  crew = Crew { left: List.filled_by(dressers, at => "Dresser {at}"), right: ["Pat"] }
  not is_short_handed(crew, swaps)
}

test "a wing needs a dresser for each job that's going at once" {
  expect are_enough(1, [(0, 2), (2, 4)]) and not are_enough(1, [(0, 2), (1, 3)])
  expect are_enough(2, [(0, 2), (1, 3), (2, 4)]) and not are_enough(2, [(0, 3), (1, 3), (2, 4)])
}

test "a job that takes no time needs a dresser who isn't in the middle of another" {
  expect not are_enough(0, [(1, 1)]) and not are_enough(1, [(0, 2), (1, 1)])
  expect are_enough(1, [(0, 2), (0, 0), (0, 0), (2, 2)])
}
