// Draws the chart again by microphone, on the same columns, with a row for each wearer of a pack.

import unicode
import ./clock { stopwatch }
import ./plan { Plan, Route }
import ./show { Appearance, Block, Scene, Show }

// There's a mark for each column of the whole show.
type Row { group: Text, actor: Text, marks: List<u8> }

const legend = "= speaking   - silent   . worn offstage   * swap   ! speaking with no microphone"

pub fn write(plan: Plan) -> Text {
  var rows = unmiked_rows(plan)
  for pack, route in plan.routes { rows.append(pack_rows(plan.show, "Pack {pack + 1}", route)) }

  var text = "CHART BY MICROPHONE\n{legend}\n"
  for block in plan.show.blocks { text.add("\n{write_block(block, rows)}") }
  text
}

fn unmiked_rows(plan: Plan) -> List<Row> {
  var rows = Map<Size, Row>()
  for (actor, bar) in plan.unmiked() {
    edit row = rows.get_or_insert_by(actor, () => blank_row(plan.show, "NO MIC", actor))
    row.draw(Appearance { ..bar, drawing: bar.drawing.replace("=", "!") })
  }

  rows.values()
}

fn pack_rows(show: Show, group: Str, route: Route) -> List<Row> {
  var rows = Map<Size, Row>()
  for at, turn in route.turns() {
    edit row = rows.get_or_insert_by(turn.actor, () => blank_row(show, group, turn.actor))
    row.fill(show, turn.from, turn.until, '.')
    for neighbor in [at - 1, at] {
      if route.swaps.get(neighbor) is some(swap) { row.fill(show, swap.starts, swap.ends, '*') }
    }

    for bar in show.actors[turn.actor].appearances {
      if turn.covers(turn.actor, bar) { row.draw(bar) }
    }
  }

  rows.values()
}

fn blank_row(show: Show, group: Str, actor: Size) -> Row {
  width = show.blocks.sum(block => block.scenes.sum(scene => scene.width))
  Row { group, actor: show.actors[actor].name, marks: List.filled(width, u8(' ')) }
}

fn Row.draw(edit self, bar: Appearance) {
  for offset, mark in bar.drawing.bytes { @marks[bar.first_column + offset] = mark }
}

// Marks each column that has any of the time from `from` to `until`.
fn Row.fill(edit self, show: Show, from: Int, until: Int, mark: u8) {
  for block in show.blocks {
    for scene in block.scenes {
      if scene.ends <= from or until <= scene.starts { continue }

      for offset in 0..scene.width {
        (starts, ends) = scene.column_time(offset)
        if from < ends and starts < until { @marks[scene.first_column + offset] = mark }
      }
    }
  }
}

fn Row.cell(self, scene: Scene) -> Str {
  @marks[scene.first_column..scene.first_column + scene.width].utf8() else panic("marks are ASCII")
}

fn write_block(block: Block, rows: [Row]) -> Text {
  var lines: List<List<Text>> = [
    ["", "", across(block, scene => scene.heading)],
    ["", "", across(block, scene => start_label(scene))],
  ]

  shown = rows.filter(row => block.scenes.any(scene => not row.cell(scene).is_blank()))
  for at, row in shown {
    group = if at > 0 and shown[at - 1].group == row.group { "" } else { row.group }
    lines.push([group, row.actor, across(block, scene => row.cell(scene))])
  }

  unicode.format_table(lines, [])
}

fn across(block: Block, cell: fn(Scene) -> Text) -> Text {
  "|{block.scenes.map(scene => cell(scene)).join("|")}|"
}

// A time that doesn't fit is left out, since part of one would read as another time.
fn start_label(scene: Scene) -> Text {
  label = stopwatch(scene.starts)
  if label.size <= scene.width { label.pad_end(scene.width) } else { " ".repeat(scene.width) }
}
