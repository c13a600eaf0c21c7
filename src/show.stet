// What a chart says about a show.

import ./clock { Seconds }

pub data Show { packs: Size, timing: Timing, blocks: List<Block> }

pub data Timing {
  change: Seconds,  // to take a pack off one actor and put it on another
  cross: Seconds,   // to get from one wing to the other
}

// The scenes in one row of headings.
pub data Block { scenes: List<Scene> }

// A scene's columns share its time equally. Columns are numbered through the whole chart.
pub data Scene {
  name: Text,
  heading: Text,
  starts: Seconds,
  ends: Seconds,
  first_column: Size,
  width: Size,
} where starts < ends, width > 0

// Both ends are rounded outward to whole seconds, so rounding never adds to the time offstage.
pub fn Scene.column_time(self, offset: Size) -> (Seconds, Seconds) {
  require offset < @width
  claim @starts <= result.0 < result.1 <= @ends
  claim (result.0 - @starts) * @width <= (@ends - @starts) * offset
  claim (result.1 - @starts) * @width >= (@ends - @starts) * (offset + 1)

  length = @ends - @starts
  (@starts + length * offset / @width, @starts + (length * (offset + 1)).ceil_div(@width))
}

pub fn Show.last_scene(self) -> read Scene? { (try @blocks.last()).scenes.last() }

pub fn Show.ends(self) -> Seconds { @last_scene()?.ends else 0 }
