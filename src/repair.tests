import ./chart
import ./model
import ./needs
import ./plan { Plan }
import ./planner

// The planner never needs this on plays so small, but here the best plan is known.
test "improving a draft keeps it safe, and nearly always covers all that can be covered" {
  set_time_limit(120s)
  var poor_at_first = 0, poor_at_last = 0
  for seed in 0..5000 {
    show = chart.parse(model.crowded_play(u32(seed)).chart())
    crew = show.crew else panic("a crowded play has one")
    all_needs = needs.find(show)
    links = needs.links(show, all_needs)
    fewest = planner.make_plan(show).plan.unmiked().size
    var repairer = Repairer(show, crew, all_needs, links)
    first = repairer.first_draft()
    if first.cost.unmiked == fewest { continue }

    last = repairer.improve(first, 20_000)
    plan = Plan.checked(show, last.routes) else panic("it broke a rule")
    expect last.cost <= first.cost
    poor_at_first += 1
    if plan.unmiked().size > fewest { poor_at_last += 1 }
  }

  expect poor_at_first >= 50 and poor_at_last * 10 <= poor_at_first
}
