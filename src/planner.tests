import ./chart
import ./draft { TimedLink }
import ./model { Play, Score }
import ./plan { Swap }

// A column is a second.
fn plan_for(packs: Int, rows: [Str], effort: Size = default_effort, crew: Str = "") -> Outcome {
  var text = "packs: {packs}\nchange: 2s\ncross: 1s\n{crew}\n|{"Harbor 24s".pad_end(24)}|\n"
  for at, row in rows { text.add("Actor {at}|{row.pad_end(24)}|\n") }
  make_plan(chart.parse(text), effort)
}

fn Outcome.unmiked_actors(self) -> List<Int> {
  needs.find(@plan.show)
    .filter(
      need => @plan.lacks_microphone(
        need.actor,
        @plan.show.actors[need.actor].appearances[need.appearance],
      )
    )
    .map(need => Int(need.actor))
}

// Each swap's start, giver and taker.
fn Outcome.swaps(self) -> List<(Int, Int, Int)> {
  swaps = @plan.routes.flat_map(route => route.swaps)
  swaps.map(swap => (Int(swap.starts), Int(swap.giver), Int(swap.taker))).sorted()
}

test "with no packs, or nobody speaking, no pack goes out" {
  expect plan_for(0, ["=L", "-L"]).unmiked_actors() == [0]
  expect plan_for(2, ["-L", ""]).plan.routes.is_empty()
}

test "spare packs save swaps" {
  rows = ["=L", "      L=L"]
  expect plan_for(1, rows).swaps() == [(2, 0, 1)]
  expect plan_for(each(2, 1 << 40), rows).swaps().is_empty()
}

test "two short appearances come before one long one, and one long before one short" {
  expect plan_for(1, ["==========L", " =L  =L"]).unmiked_actors() == [0]
  expect plan_for(1, ["=L", " ========L"]).unmiked_actors() == [0]
}

test "packs stay in their wings when they can" {
  expect plan_for(2, ["=L", "=R", "        R=L", "        L=L"]).swaps() == [(2, 0, 3), (2, 1, 2)]
}

test "a pack is lent out and comes back" {
  expect plan_for(1, ["=L       =L", "    L=L"]).swaps() == [(2, 0, 1), (7, 1, 0)]
}

test "an actor who crosses the stage between two packs needs no time to cross behind it" {
  outcome = make_plan(chart.parse("""
    packs: 2
    change: 1m
    cross: 5m
        | Harbor 12m |
    Ada |=L -R =R    |
    Ben |   L======L |
    Cy  |====R       |
    """))

  expect outcome.unmiked_actors().is_empty()
  expect outcome.swaps() == [(120, 0, 1), (300, 2, 0)]
}

// The first draft has actor 1 give up a pack until 13, but in the end they have none to give.
test "a swap doesn't wait for one that the search has dropped" {
  rows = ["      ===L   =L", "       ===L     ==L", "   ==L      ==L", "       =L =L"]
  expect plan_for(3, rows).swaps() == [(12, 3, 1)]
}

// Actors 0 and 2 are never offstage together, so all four are covered only if actor 1 wears two.
const needs_two_on_one: [Str] = ["=L  ----------------L", "=L            =L", "-------L   =L"]

test "nobody wears two packs, even to cover a line" {
  outcome = plan_for(2, needs_two_on_one)
  expect outcome.unmiked_actors().size == 1 and outcome.may_cover_more == 0
}

test "a search that's cut short says what it hasn't ruled out" {
  outcome = plan_for(2, needs_two_on_one, effort: 0)
  expect outcome.unmiked_actors().size == 1 and outcome.may_cover_more == 1
}

const one_each = "left crew: Jo\nright crew: Pat"

test "a swap waits for a dresser, even if it could have been first" {
  rows = ["=L", "==L  ---------L", "            L=L", "--L  L=======L"]
  expect plan_for(2, rows).swaps() == [(2, 0, 2), (3, 1, 3)]

  outcome = plan_for(2, rows, crew: one_each)
  expect outcome.swaps() == [(3, 1, 3), (5, 0, 2)] and outcome.lost_to_crew == 0
}

test "a pack that crosses keeps a dresser in each wing" {
  rows = ["=L", "=R", "     R==L", "     R=L"]
  expect plan_for(2, rows, crew: "left crew: Jo\nright crew: Pat, Raj").lost_to_crew == 0

  crew = each("left crew: Jo, Sam\nright crew: Pat", "left crew: none\nright crew: Pat, Raj")
  expect plan_for(2, rows, crew: crew).lost_to_crew == 1
}

fn Outcome.score(self) -> Score {
  var lengths = List<Int>()
  for actor, row in @plan.show.actors {
    for bar in row.appearances {
      if @plan.lacks_microphone(actor, bar) { lengths.push(bar.exits - bar.enters) }
    }
  }

  swaps = @plan.routes.flat_map(route => route.swaps)
  (lengths.size, lengths.sum(), swaps.size, swaps.count(swap => swap.off_in != swap.on_in))
}

// Tries each swap at every earlier second since both of its actors came off.
fn has_needless_wait(plan: Plan) -> Bool {
  for pack, route in plan.routes {
    for at, swap in route.swaps {
      bars = plan.show.actors[swap.giver].appearances + plan.show.actors[swap.taker].appearances
      for starts in 0..swap.starts {
        if bars.any(bar => starts < bar.exits <= swap.starts) { continue }

        var routes = plan.routes
        routes[pack].swaps[at] = Swap { ..swap, starts, ends: starts + swap.ends - swap.starts }
        if Plan.checked(plan.show, routes) is not none { return true }
      }
    }
  }

  false
}

fn compare_with_model(play: Play) {
  show = chart.parse(play.chart())
  best = play.best_score()
  outcome = make_plan(show)
  expect outcome.score() == best and outcome.may_cover_more == 0
  for swap in outcome.plan.routes.flat_map(route => route.swaps) {
    expect play.handover(swap.giver, swap.taker, swap.starts)?.ends == swap.ends
  }

  hasty = make_plan(show, effort: 0)
  expect hasty.score().0 - hasty.may_cover_more <= best.0 <= hasty.score().0
  expect not has_needless_wait(outcome.plan) and not has_needless_wait(hasty.plan)
}

test "the plan is as good as the best of all plans" (seed: u32) {
  compare_with_model(model.random_play(seed))
}

fn has_clash(play: Play) -> Bool {
  show = chart.parse(play.chart())
  all_needs = needs.find(show)
  timed = needs.links(show, all_needs).map(link => TimedLink { link, starts: link.window.earliest })
  not search.find_clashes(draft.best(all_needs, timed, show.packs), all_needs, show).is_empty()
}

// Few small plays make the search branch, so this looks for the ones that do.
fn compare_those_that_clash(play_of: fn(u32) -> Play) -> Int {
  var compared = 0
  for seed in 0..50_000 {
    play = play_of(u32(seed))
    if not has_clash(play) { continue }

    compare_with_model(play)
    compared += 1
  }

  compared
}

test "it's the best when the first draft has a clash, too" {
  set_time_limit(120s)
  expect compare_those_that_clash(seed => model.random_play(seed)) >= 100
}

test "it's the best when crossing backstage takes longer than an appearance" {
  set_time_limit(120s)
  expect compare_those_that_clash(seed => Play { ..model.random_play(seed), cross: 7 }) >= 100
}

test "the plan is the best that a crew can carry out" (seed: u32) {
  compare_with_model(Play { ..model.random_play(seed), crew: each((1, 1), (0, 1), (2, 0), (0, 0)) })
}

// A good draft to beat would hide a branch that the search had lost, so this gives it none.
fn unaided_score(show: Show) -> Score {
  all_needs = needs.find(show)
  links = needs.links(show, all_needs)
  found = Search { show, needs: all_needs, links, crew_to_fit: show.crew }.run(none, default_effort)
  plan = Plan.checked(show, found.best.routes) else panic("the search broke a rule")
  Outcome { plan, may_cover_more: 0, lost_to_crew: 0 }.score()
}

test "a plan that fits the crew is kept, and one that doesn't gives way to the best that does" {
  set_time_limit(120s)
  var kept = 0, replaced = 0
  for seed in 0..10_000 {
    play = model.crowded_play(u32(seed))
    show = chart.parse(play.chart())
    routes = make_plan(Show { ..show, crew: none }).plan.routes
    if Plan.checked(show, routes) is none {
      compare_with_model(play)
      expect unaided_score(show) == play.best_score()
      replaced += 1
    } else {
      expect make_plan(show).plan.routes == routes
      kept += 1
    }
  }

  expect kept >= 1000 and replaced >= 1000
}

test "it's the best when a swap may wait both for a dresser and for its taker's last pack" {
  set_time_limit(120s)
  expect compare_those_that_clash(seed => Play { ..model.random_play(seed), crew: (1, 1) }) >= 100
}
