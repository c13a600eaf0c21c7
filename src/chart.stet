// Reads a chart. README.md describes the format.

import ./bars
import ./headings { SceneKey }
import ./lines
import ./mistakes { Mistake, Problem }
import ./names { key_of }
import ./settings { Settings }
import ./show { Actor, Block, Show }

// What has been read so far.
type Reader {
  given_packs: Size?,
  settings: Settings = Settings(),
  blocks: List<Block> = [],
  heading_lines: Map<List<SceneKey>, Int> = Map(),  // where each block begins
  rows: Map<Text, bars.Row> = Map(),                // by the key of the actor's name
  keys_in_block: Set<Text> = Set(),
  keys_in_block_before: Set<Text> = Set(),
}

// If `packs` is given, it takes the place of the chart's own number, which may then be left out.
pub fn parse(chart: [u8], packs: Size? = none) -> Show {
  var reader = Reader { given_packs: packs }
  reader.read_chart(chart) catch found { fail reader.first_mistake(found) }
}

fn Reader.read_chart(edit self, chart: [u8]) -> Show {
  without_mark = chart.strip_prefix("\u{feff}") else chart
  for index, line in without_mark.split('\n').list() {
    number = index + 1
    @read_line(number, line) catch Problem(problem) { fail Mistake.at_line(number, problem) }
  }

  @finish()
}

// Reading goes on past a bar with no exit letter, so there may be one above what stopped it.
fn Reader.first_mistake(self, take found: Mistake) -> Mistake {
  var first = found
  for _, row in @rows {
    if row.missing_exit() is some(mistake) and mistake.is_above(first) { first = mistake }
  }

  first
}

fn Reader.read_line(edit self, number: Int, bytes: [u8]) {
  // No line under later headings adds to the cast.
  claim if old @blocks.size > 1 { @rows.size == old @rows.size }

  match lines.parse(bytes) {
    :left_out => {}
    :setting(line) => @settings.read_line(line, key => @rows.has(key))
    :headings(cells) => @read_headings(number, cells)
    :actor(name, cells) => @read_actor(number, name, cells)
  }
}

// A row of headings begins a block, which carries on from where the last one ended.
fn Reader.read_headings(edit self, line: Int, cells: [Str]) {
  @end_block()

  scenes = headings.parse_row(cells, @blocks.last()?.scenes.last())

  // Headings that are repeated at the top of a new page would be played twice.
  keys = headings.keys_of(scenes)
  if @heading_lines.get(keys) is some(earlier) { fail Problem.repeated_headings(earlier) }
  @heading_lines[keys] = line

  @blocks.push(Block { scenes })
  @keys_in_block_before = replace(edit @keys_in_block, Set())
}

fn Reader.end_block(edit self) {
  // A bar can't run on through a block that left its actor out.
  for key in @keys_in_block_before {
    if not @keys_in_block.has(key) { @rows[key].cut_off() }
  }

  // With no row beneath it, an act's title can't be told from an interval.
  if @blocks.size > 1 and @keys_in_block.is_empty() {
    line = @heading_lines.values().last() else panic("every block has a line")
    fail Mistake.at_line(line, :headings_without_rows)
  }
}

fn Reader.read_actor(edit self, line: Int, name: Str, cells: [Str]) {
  claim if old @blocks.size > 1 { @rows.size == old @rows.size }

  block = @blocks.last() else fail Problem.actor_before_headings
  key = key_of(name)

  // The first block's rows are the cast, since a misspelled name can't be told from a new one.
  if @blocks.size > 1 and not @rows.has(key) { fail Problem.not_in_cast(name) }
  if @settings.has_dresser(key) { fail Problem.dresser_in_cast(name) }
  if not @keys_in_block.add(key) { fail Problem.repeated_actor(name) }
  if cells.size != block.scenes.size {
    fail Problem.wrong_cell_count(cells.size, block.scenes.size)
  }

  edit row = @rows.get_or_insert(key, bars.Row(name))
  for at, scene in block.scenes { row.read_cell(line, scene, cells[at]) }
}

fn Reader.finish(edit self) -> Show {
  @end_block()

  packs = @given_packs else @settings.packs()
  timing = @settings.timing()
  crew = @settings.crew()
  if @blocks.is_empty() { fail Mistake.no_scenes }

  for _, edit row in @rows { row.cut_off() }

  var actors = List<Actor>()
  for _, row in @rows { actors.push(row.finish()) }
  if actors.is_empty() { fail Mistake.no_actors }
  Show { packs, timing, crew, blocks: @blocks, actors }
}
