// Reads one actor's bars, which may run on from scene to scene and from block to block.

import ./clock { Seconds }
import ./mistakes { BarProblem, Mistake }
import ./show { Actor, Appearance, Scene, Wing }

pub type Row { name: Text, appearances: List<Appearance> = [], open: OpenBar? = none }

// A bar whose exit letter hasn't been reached yet.
type OpenBar {
  enters: Seconds,
  first_column: Size,
  drawing: Text,
  last_seen: Cell,
  is_cut_off: Bool = false,
}

type Cell { line: Int, scene: Text }

pub fn Row.new(name: Str) -> Row { Row { name } }

pub fn Row.read_cell(edit self, line: Int, scene: Scene, text: Str) {
  cell = Cell { line, scene: scene.name }
  for symbol in text.chars {
    if symbol is not ' ' | '=' | '-' | 'L' | 'R' { fail @mistake(cell, :unknown_symbol(symbol)) }
  }

  if text.size != scene.width { fail @mistake(cell, :wrong_width(text.size, scene.width)) }

  for offset, symbol in text.bytes {
    if symbol == ' ' {
      @cut_off()
      continue
    }

    // No more can be drawn after a bar that was cut off.
    if @missing_exit() is some(mistake) { fail mistake }

    column = scene.first_column + offset
    (starts, ends) = scene.column_time(offset)
    if edit @open is some(bar) {
      bar.drawing.push(symbol)
      bar.last_seen = cell
      if wing_of(symbol) is some(wing) { @close_bar(ends, wing) }
    } else {
      // Otherwise the L in "==L==" could be an exit or an entrance.
      if offset > 0 and text[offset - 1] != ' ' { fail @mistake(cell, :no_space) }
      if @appearances.last() is some(last) and starts < last.exits {
        fail @mistake(cell, :too_close)
      }

      drawing = text[offset..offset + 1]
      @open = OpenBar { enters: starts, first_column: column, drawing, last_seen: cell }
    }
  }
}

fn Row.close_bar(edit self, exits: Seconds, exit_wing: Wing) {
  bar = @open.take() else panic("only an open bar is closed")
  is_speaking = bar.drawing.has('=')
  if not is_speaking and not bar.drawing.has('-') { fail @mistake(bar.last_seen, :no_strokes) }

  entry_wing = wing_of(bar.drawing[0]) else @appearances.last()?.exit_wing
  @appearances.push(Appearance {
    enters: bar.enters,
    exits,
    entry_wing,
    exit_wing,
    is_speaking,
    first_column: bar.first_column,
    drawing: bar.drawing,
  })
}

// The actor is offstage here, so a bar that's still open can no longer get its exit letter.
pub fn Row.cut_off(edit self) {
  if edit @open is some(bar) { bar.is_cut_off = true }
}

// A bar that's open but hasn't been cut off may still get its exit letter in a later cell.
pub fn Row.missing_exit(self) -> Mistake? {
  bar = try @open
  if bar.is_cut_off { @mistake(bar.last_seen, :no_exit) } else { none }
}

pub fn Row.actor(self) -> Actor {
  require @open is none

  Actor { name: @name, appearances: @appearances }
}

fn Row.mistake(self, cell: Cell, problem: BarProblem) -> Mistake {
  :at_line(cell.line, :bad_bar(@name, cell.scene, problem))
}

table wing_of(symbol: u8) -> Wing? {
  'L'  => :left
  'R'  => :right
  else => none
}
