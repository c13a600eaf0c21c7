import ./chart
import ./samples { sample }

// A show this small doesn't lead to these counts, so they're made up.
fn outcome_of(text: Str, may_cover_more: Size, lost_to_crew: Size) -> Outcome {
  Outcome { plan: planner.make_plan(chart.parse(text)).plan, may_cover_more, lost_to_crew }
}

test "the plan says when the search was cut short" {
  outcome = outcome_of(sample, may_cover_more: 1, lost_to_crew: 0)
  expect write(outcome).contains("cut short. Another plan might cover up to 1 more.\n")
}

test "what more dressers could cover comes before any line about the search" {
  expect write(outcome_of(sample, may_cover_more: 1, lost_to_crew: 2)).contains("""
    enters in Harbor

    With enough dressers, 2 more could be covered.

    The search was cut short.
    """)
}

test "a copy says when the search was cut short" {
  text = "left crew: Jo, Sam\nright crew: Pat\n{sample}"
  outcome = outcome_of(text, may_cover_more: 1, lost_to_crew: 2)
  expect write_for(outcome, Dresser { name: "Pat", wing: :right }).contains("""
    enters in Harbor

    With enough dressers, 2 more could be covered.

    The search was cut short. Another plan might cover up to 1 more.

    Jobs for Pat, stage right
    """)
}
