import ./chart
import ./planner

test "each block shows just its own wearers, and a silent bar only if the pack is worn for it" {
  show = chart.parse("""
    packs: 1
    change: 2m
    cross: 0s
        | 港   9m |
    Ada |=L -L    |
    花子|         |
        |A 4m|B 4h|C 4m|
    Ada | -L |    |    |
    花子|    |====|=R  |
    """)

  expect write(planner.make_plan(show).plan).ends_with("""

                  | 港   9m |
                  |0:00     |
    Pack 1  Ada   |=L.-L**  |
            花子  |     **..|

                  |A 4m|B 4h|C 4m|
                  |9:00|    |    |
    Pack 1  花子  |....|====|=R..|

    """)
}
