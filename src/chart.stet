// Reads a chart, and decides which of its mistakes to report. README.md describes the format.

import ./bars
import ./headings { SceneKey }
import ./lines
import ./mistakes { Mistake, Problem }
import ./names { key_of }
import ./settings { Settings }
import ./show { Block, Scene, Show }

// What has been read so far.
type Reader {
  settings: Settings = Settings(),
  rows: Map<Text, bars.Row> = Map(),  // by the key of the actor's name
  blocks: List<BlockRead> = [],
  block_index: Map<List<SceneKey>, Size> = Map(),  // a position in `blocks`, by its headings
}

// A row of headings, the line that it's on and, until the next block ends, who has a row beneath
// it.
type BlockRead { scenes: List<Scene>, line: Int, actor_keys: Set<Text> = Set() }

// If `packs` is given, it takes the place of the chart's own number, which may then be left out.
//
// The order of mistakes is decided here. Reading stops at the first that it meets, but it goes on
// past a bar with no exit letter, since a higher bar may yet turn out to have none.
pub fn parse(chart: [u8], packs: Size? = none) -> Show {
  var reader = Reader {}
  reader.read_lines(chart) catch met {
    if reader.highest_missing_exit() is some(missing) and missing.is_above(met) { fail missing }
    fail met
  }

  // Next comes anything that the chart has left out.
  pack_count = packs else reader.settings.packs()
  timing = reader.settings.timing()
  crew = reader.settings.crew()
  if reader.blocks.is_empty() { fail Mistake.no_scenes }
  if reader.rows.is_empty() { fail Mistake.no_actors }

  // Last are the missing exits, which now include any bar that runs off the end of the chart.
  for _, edit row in reader.rows { row.cut_off() }
  if reader.highest_missing_exit() is some(missing) { fail missing }

  blocks = reader.blocks.map(block => Block { scenes: block.scenes })
  Show { packs: pack_count, timing, crew, blocks, actors: reader.rows.map((_, row) => row.actor()) }
}

// The rows are in the order of the cast, which needn't be the order of a later block's lines.
fn Reader.highest_missing_exit(self) -> Mistake? {
  var highest: Mistake? = none
  for _, row in @rows {
    missing = row.missing_exit() else continue
    if highest.map(other => missing.is_above(other)) else true { highest = missing }
  }

  highest
}

fn Reader.read_lines(edit self, chart: [u8]) {
  without_mark = chart.strip_prefix("\u{feff}") else chart
  for index, line in without_mark.split('\n').list() {
    number = index + 1
    @read_line(number, line) catch Problem(problem) { fail Mistake.at_line(number, problem) }
  }

  @end_block()
}

fn Reader.read_line(edit self, number: Int, bytes: [u8]) {
  // No line under later headings adds to the cast.
  claim if old @blocks.size > 1 { @rows.size == old @rows.size }

  match lines.parse(bytes) {
    :left_out => {}
    :setting(line) => @settings.read_line(line, key => @rows.has(key))
    :headings(cells) => @read_headings(number, cells)
    :actor(name, cells) => @read_actor(number, name, cells)
  }
}

// A row of headings begins a block, which carries on from where the last one ended.
fn Reader.read_headings(edit self, line: Int, cells: [Str]) {
  @end_block()

  scenes = headings.parse_row(cells, @blocks.last()?.scenes.last())

  // Headings that are repeated at the top of a new page would be played twice.
  keys = headings.keys_of(scenes)
  if @block_index.get(keys) is some(at) { fail Problem.repeated_headings(@blocks[at].line) }
  @block_index[keys] = @blocks.size
  @blocks.push(BlockRead { scenes, line })
}

// These rules are only for the blocks after the first.
fn Reader.end_block(edit self) {
  if @blocks.size < 2 { return }

  // Nothing needs these keys again, and on a large chart they would pile up.
  keys_before = replace(edit @blocks[@blocks.size - 2].actor_keys, Set())
  ended = @blocks[@blocks.size - 1]

  // A bar can't run on through a block that left its actor out.
  for key in keys_before {
    if not ended.actor_keys.has(key) { @rows[key].cut_off() }
  }

  // With no row beneath it, an act's title can't be told from an interval.
  if ended.actor_keys.is_empty() { fail Mistake.at_line(ended.line, :headings_without_rows) }
}

fn Reader.read_actor(edit self, line: Int, name: Str, cells: [Str]) {
  claim if old @blocks.size > 1 { @rows.size == old @rows.size }

  if @blocks.is_empty() { fail Problem.actor_before_headings }

  // The first block's rows are the cast, since a misspelled name can't be told from a new one.
  key = key_of(name)
  if @blocks.size > 1 and not @rows.has(key) { fail Problem.not_in_cast(name) }
  if @settings.has_dresser(key) { fail Problem.dresser_in_cast(name) }

  edit block = @blocks[@blocks.size - 1]
  if not block.actor_keys.add(key) { fail Problem.repeated_actor(name) }
  if cells.size != block.scenes.size {
    fail Problem.wrong_cell_count(cells.size, block.scenes.size)
  }

  edit row = @rows.get_or_insert(key, bars.Row(name))
  for at, scene in block.scenes { row.read_cell(line, scene, cells[at]) }
}
