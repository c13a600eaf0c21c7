import ./chart

// A column is a minute.
const sample = """
  packs: 2
  change: 1m
  cross: 30s
      | Harbor         20m |
  Ada |==L    -R           |
  Ben |  -R     ==R        |
  Cy  |               L==L |
  """

const to_ben = Swap { giver: 0, taker: 1, starts: 240, ends: 330, off_in: :left, on_in: :right }
const to_cy = Swap { giver: 1, taker: 2, starts: 720, ends: 810, off_in: :right, on_in: :left }

fn plan_of(take routes: List<Route>) -> Plan? { Plan.checked(chart.parse(sample), routes) }

fn allows(take swaps: List<Swap>) -> Bool {
  plan_of([Route { first_wearer: 0, swaps }]) is not none
}

test "a swap may fill all the time that both are offstage, and no more" {
  expect allows([Swap { ..to_ben, ends: 420 }, to_cy])
  expect not allows([Swap { ..to_ben, starts: 239 }])
  expect not allows([Swap { ..to_ben, ends: 421 }])
}

test "a swap needs the changing time, and the crossing time between wings" {
  same_wing = Swap { ..to_ben, taker: 2, on_in: :left, ends: 300 }
  expect allows([same_wing]) and not allows([Swap { ..same_wing, ends: 299 }])
  expect allows([to_ben]) and not allows([Swap { ..to_ben, ends: 329 }])
}

test "a swap can't avoid a crossing by naming the wrong wing" {
  expect not allows([Swap { ..to_ben, off_in: :right }])
  expect not allows([Swap { ..to_ben, on_in: :left }])
}

test "only a pack's wearer can give it away" {
  expect not allows([to_cy])
  expect not allows([to_ben, Swap { ..to_ben, giver: 1, taker: 2, off_in: :right, on_in: :left }])
}

test "there are only so many packs, and one for an actor at a time" {
  ada = Route { first_wearer: 0 }
  ben = Route { first_wearer: 1 }
  expect plan_of([ada, ben]) is not none
  expect plan_of([ada, ben, Route { first_wearer: 2 }]) is none
  expect plan_of([Route { ..ada, swaps: [to_ben] }, ben]) is none
}

test "only a speaking appearance outside its actor's turns lacks a microphone" {
  plan = plan_of([Route { first_wearer: 0, swaps: [to_ben] }]) else panic("it's safe")
  lacks = List.filled_by(3, actor => {
    plan.show.actors[actor].appearances.map(bar => plan.lacks_microphone(actor, bar))
  })

  expect lacks == [[false, false], [false, false], [true]]
}

// Ada gives her pack to Ben, and gets Cy's. A column is a minute.
const relay = """
  packs: 2
  change: 1m
  cross: 30s
      | Harbor 12m |
  Ada |=L       =L |
  Ben |        L=L |
  Cy  |=L          |
  """

const from_ada = Swap { giver: 0, taker: 1, starts: 180, ends: 240, off_in: :left, on_in: :left }
const to_ada = Swap { giver: 2, taker: 0, starts: 240, ends: 300, off_in: :left, on_in: :left }

fn allows_relay(text: Str, fitting: Swap) -> Bool {
  adas = Route { first_wearer: 0, swaps: [from_ada] }
  cys = Route { first_wearer: 2, swaps: [fitting] }
  is_allowed = Plan.checked(chart.parse(text), [adas, cys]) is not none
  expect (Plan.checked(chart.parse(text), [cys, adas]) is not none) == is_allowed
  is_allowed
}

test "an actor's next pack waits until the last is all the way off" {
  expect allows_relay(relay, to_ada)

  starts = each(120, 179, 180, 239)
  expect not allows_relay(relay, Swap { ..to_ada, starts, ends: starts + 60 })
}

test "the next pack may be on its way across while the last comes off" {
  text = relay.replace("Cy  |=L", "Cy  |=R")
  expect allows_relay(text, Swap { ..to_ada, off_in: :right, starts: 210 })
  expect not allows_relay(text, Swap { ..to_ada, off_in: :right, starts: 209, ends: 299 })
}

test "nobody starts or ends the show with two packs" {
  expect plan_of([Route { first_wearer: 0 }, Route { first_wearer: 0 }]) is none
  expect not allows_relay(relay, Swap { ..to_ada, taker: 1 })
}

fn allows_from_ada(text: Str, starts: Seconds) -> Bool {
  swap = Swap { ..from_ada, starts, ends: starts + 60 }
  Plan.checked(chart.parse(text), [Route { first_wearer: 0, swaps: [swap] }]) is not none
}

test "a giver who enters by the other wing is left the time to get there" {
  text = relay.replace("|=L       =L |", "|=L    R=L   |")
  expect allows_from_ada(text, 270) and not allows_from_ada(text, 271)
}

test "a taker who left by the other wing is given the time to get here" {
  text = relay.replace("|        L=L |", "|--R     L=L |")
  expect allows_from_ada(text, 210) and not allows_from_ada(text, 209)
}

test "a taker whose first entrance has no letter is left the time to cross" {
  text = relay.replace("|        L=L |", "|        ==L |")
  expect allows_from_ada(text, 390) and not allows_from_ada(text, 391)
}

test "an actor crosses between losing a pack in one wing and getting one in the other" {
  text = relay.replace("|=L       =L |", "|=L      R=L |").replace("Cy  |=L", "Cy  |=R")
  on_the_right = Swap { ..to_ada, off_in: :right, on_in: :right }
  expect allows_relay(text, Swap { ..on_the_right, starts: 270, ends: 330 })
  expect not allows_relay(text, Swap { ..on_the_right, starts: 269, ends: 329 })
}

test "a plan needs a dresser in each wing of each swap" {
  (left, right) = (each("Jo", "none"), each("Pat, Raj", "none"))
  show = chart.parse("left crew: {left}\nright crew: {right}\n{sample}")
  plan = Plan.checked(show, [Route { first_wearer: 0, swaps: [to_ben] }])
  expect (plan is none) == (left == "none" or right == "none")
}

// Each job lasts from its first time to its second.
fn who_does(times: [(u8, u8)]) -> Text? {
  jobs = times.map(((starts, ends)) => Job { pack: 0, swap: Swap { ..from_ada, starts, ends } })
  given = try share_out(jobs, ["Sam", "Jo"])
  given.filter_map(job => job.dresser).join(" ")
}

test "a job goes to the first dresser who is free for all of it" {
  expect who_does([(0, 2), (1, 4), (2, 5), (4, 5), (9, 10)]) == "Sam Jo Sam Jo Sam"
  expect who_does([(0, 3), (1, 4), (2, 5)]) is none
}

test "a job that takes no time can come as another starts or ends, but not in the middle" {
  expect who_does([(0, 2), (0, 0), (1, 1), (1, 1), (2, 2)]) == "Sam Sam Jo Jo Sam"
  expect who_does([(0, 2), (0, 2), (1, 1)]) is none
}

// Two packs cross at once, and the first is swapped again later. A column is a minute.
const two_crossings = """
  packs: 2
  change: 1m
  cross: 30s
  left crew: Sam, Jo
  right crew: Pat, Raj, Tia
      | Harbor 12m |
  Ada |=L          |
  Ben |=R          |
  Cy  |    R=R     |
  Dev |    L=L     |
  Eve |         R=R|
  """

test "a dresser has their own jobs, and meets whoever has the same pack in the other wing" {
  rightward = Swap { giver: 0, taker: 2, starts: 120, ends: 210, off_in: :left, on_in: :right }
  leftward = Swap { ..rightward, giver: 1, taker: 3, off_in: :right, on_in: :left }
  to_eve = Swap { giver: 2, taker: 4, starts: 420, ends: 480, off_in: :right, on_in: :right }
  plan = Plan.checked(chart.parse(two_crossings), [
    Route { first_wearer: 0, swaps: [rightward, to_eve] },
    Route { first_wearer: 1, swaps: [leftward] },
  ]) else panic("it's safe")

  expect plan.part_of("Sam", :left) == [(rightward, "Pat")]
  expect plan.part_of("Jo", :left) == [(leftward, "Raj")]
  expect plan.part_of("Pat", :right) == [(rightward, "Sam"), (to_eve, "nobody")]
  expect plan.part_of("Raj", :right) == [(leftward, "Jo")]
  expect plan.part_of("Tia", :right).is_empty()
}

fn Plan.part_of(self, name: Str, wing: Wing) -> List<(Swap, Text)> {
  @jobs_of(Dresser { name, wing }).map(job => (job.swap, @partner(job, wing) else "nobody"))
}
