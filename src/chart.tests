const settings = "packs: 2\nchange: 1m\ncross: 45s\n"

// What's wrong with a chart that has these lines after its three settings.
fn mistake_in(lines: Str) -> Text {
  _ = parse(settings + lines) catch mistake { return mistake.message() }
  "nothing"
}

test "settings come in any order and case, among comments, from any editor" {
  show = parse("\u{feff}# A play\r\nCross: 45s\r\n\r\n | Inn 6m |\r\npacks:3\r\nchange : 1m ")
  expect show.packs == 3 and show.timing == Timing { change: 60, cross: 45 }
}

test "each scene starts as the last one ends, even in a new block" {
  show = parse(settings + "| Act 1 8m |Inn 30s|\n| 港 1h |")
  scenes = show.blocks.flat_map(block => block.scenes)
  expect scenes.map(scene => scene.name) == ["Act 1", "Inn", "港"]
  expect scenes.map(scene => (scene.starts, scene.ends)) == [(0, 480), (480, 510), (510, 4110)]
  expect scenes.map(scene => (scene.first_column, scene.width)) == [(0, 10), (10, 7), (17, 7)]
  expect show.ends() == 4110
}

test "no setting has a default" {
  expect parse("") fails :missing_setting(:packs)
  expect parse("packs: 1\ncross: 1m") fails :missing_setting(:change)
  expect parse("packs: 1\nchange: 1m") fails :missing_setting(:cross)
  expect parse(settings) fails :no_scenes
}

test "mistakes in settings" {
  expect parse("packs: -1") fails :at_line(1, :bad_setting(:packs))
  expect parse("\nchange: 90") fails :at_line(2, :bad_setting(:change))
  expect parse(each("mics: 3", "Ada ===L")) fails :at_line(1, :unknown_line)
  expect mistake_in("packs: 3") == `line 4: "packs" was already given`
}

test "mistakes in headings" {
  heading = each("", "Inn", "6m", "Inn 0s", "Inn 19:30")
  expect mistake_in("| {heading} |")
    == "line 4: \"{heading}\" should be a scene's name and length, as in \"Inn 6m30s\""
  expect parse(each("|", "| Inn 6m")) fails :at_line(1, :unclosed_row)
  expect parse("| A 4294967295s | B 1s |") fails :at_line(1, :show_too_long)
}

test "text that can't be lined up or printed is refused" {
  expect parse("|\tInn 6m |") fails :at_line(1, :tab)
  expect parse("| \u{1b}[2J 6m |") fails :at_line(1, :control_character)
  expect parse([0xff]) fails :at_line(1, :not_utf8)
}
