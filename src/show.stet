// What a chart says about a show.

import ./clock { Seconds }

pub data Show {
  packs: Size,
  timing: Timing,
  crew: Crew?,  // none if there are as many dressers as it takes
  blocks: List<Block>,
  actors: List<Actor>,
}

pub data Timing {
  change: Seconds,  // to take a pack off one actor and put it on another
  cross: Seconds,   // to get from one wing to the other
}

pub type Wing = left | right

// The dressers' names, in the chart's order.
pub data Crew { left: List<Text>, right: List<Text> }

pub fn Crew.in_wing(self, wing: Wing) -> [Text] {
  match wing {
    :left => @left
    :right => @right
  }
}

pub data Dresser { name: Text, wing: Wing }

pub data Actor { name: Text, appearances: List<Appearance> }
  where every i in 1..appearances.size { appearances[i - 1].exits <= appearances[i].enters }

// One bar of the chart.
pub data Appearance {
  enters: Seconds,
  exits: Seconds,
  entry_wing: Wing?,  // none if it could be either
  exit_wing: Wing,
  is_speaking: Bool,  // in any part of it, since a pack can't be put on or taken off onstage
  first_column: Size,
  drawing: Text,
} where enters < exits

// The scenes in one row of headings.
pub data Block { scenes: List<Scene> }

// A scene's columns share its time equally. Columns are numbered through the whole chart.
pub data Scene {
  name: Text,
  heading: Text,
  starts: Seconds,
  ends: Seconds,
  first_column: Size,
  width: Size,
} where starts < ends, width > 0

// Both ends are rounded outward to whole seconds, so rounding never adds to the time offstage.
pub fn Scene.column_time(self, offset: Size) -> (Seconds, Seconds) {
  require offset < @width
  claim @starts <= result.0 < result.1 <= @ends
  claim (result.0 - @starts) * @width <= (@ends - @starts) * offset
  claim (result.1 - @starts) * @width >= (@ends - @starts) * (offset + 1)

  length = @ends - @starts
  (@starts + length * offset / @width, @starts + (length * (offset + 1)).ceil_div(@width))
}

pub fn Actor.next_entrance(self, after: Seconds) -> Seconds? {
  @appearances.first_where(bar => bar.enters >= after)?.enters
}

pub fn Show.scene_at(self, time: Seconds) -> read Scene {
  for block in @blocks {
    for scene in block.scenes {
      if time < scene.ends { return scene }
    }
  }

  panic("nothing starts after the last scene")
}
