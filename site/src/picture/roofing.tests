import test_tabs { css, open_tab }
import ../visit { on_phone, picked, tap_at }

with test_tabs

test "on a phone, a tap on the first day's red slates picks them" {
  (x, y, label) = each(
    (191.0, 215.0, "West slates 1"),
    (104.0, 273.0, "West slates 5"),
    (265.0, 258.0, "East slates 4"),
  )
  tab = on_phone(390, 740)
  tap_at(tab, x, y)
  expect picked(tab) == [label]
}

test "a click on the lower edge of red slates picks them, and one on the wood picks the rafter" {
  tab = open_tab("/")
  tab.resize(1366, 768)
  for (x, y, label) in [(272.0, 255.0, "West slates 5"), (262.0, 272.0, "West rafter 5")] {
    tab.point_at(css("html"), x, y)
    tab.pointer_down()
    tab.pointer_up()
    expect picked(tab) == [label]
  }
}
