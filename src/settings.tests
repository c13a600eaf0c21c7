// Most of these charts give their own settings, in place of those in reading.tests.
// The tests of crew lines are in dressers.tests.

import ./chart
import ./reading { message_for, show_of }

test "settings come in any order and case, among comments, from any editor" {
  text = """
    \u{feff}# A play\r
    Cross: 45s\r
    \r
     | Inn 6m |\r
    packs:3\r
    change : 1m \r
    Ada|        |
    """

  show = chart.parse(text)
  expect show.packs == 3 and show.timing == Timing { change: 60, cross: 45 }
}

test "no setting has a default" {
  expect chart.parse("") fails :missing_setting(:packs)
  expect chart.parse("packs: 1\ncross: 1m") fails :missing_setting(:change)
  expect chart.parse("packs: 1\nchange: 1m") fails :missing_setting(:cross)
  expect chart.parse("cross: 1m", packs: 0) fails :missing_setting(:change)
  expect show_of("") fails :no_scenes
}

test "mistakes in settings" {
  expect chart.parse("packs: -1") fails :at_line(1, :bad_setting(:packs))
  expect chart.parse("\nchange: 90") fails :at_line(2, :bad_setting(:change))
  expect chart.parse(each("mics: 3", "Ada ===L")) fails :at_line(1, :unknown_line)
  expect message_for("packs: 3 <- here") == `"packs" was already given`
}
