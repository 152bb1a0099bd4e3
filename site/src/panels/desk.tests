import test_tabs { css, open_tab, wait }
import ../rules/players
import ../visit { figures, resume }

with test_tabs

test "at any time of day, a double click goes just as far as a single one" {
  set_time_limit(180s)

  // The second is the eve of ruin, so its steps lead to the verdict.
  diary = players.play(:idler, 1871, seasons: each(0, 12))
  (once, twice) = (resume(diary), resume(diary, browser: "another"))
  onward = css(".desk .primary")
  for _ in 0..3 {
    once.click(onward)
    twice.double_click(onward)
    expect (twice.texts(onward), figures(twice)) == (once.texts(onward), figures(once))
  }
}

test "the button keeps the focus, so each press of Enter goes one step" {
  tab = open_tab("/")
  tab.focus("Open for the night")
  for next in ["Skip to morning", "On to summer", "Open for the night"] {
    tab.press("enter")
    expect tab.is_focused(next)
  }
}

test "when a night ends by itself, the focus stays where it was" {
  tab = open_tab("/")
  tab.press_in("Open for the night", "enter")
  focused = each(css(".desk .primary"), "The books")
  tab.focus(focused)
  wait(10s)
  expect tab.is_visible("On to summer") and tab.is_focused(focused)
}

test "a double tap goes one step too" {
  tab = open_tab("/")
  for _ in 0..2 {
    tab.finger_down(css(".desk .primary"), 20.0, 10.0)
    tab.finger_up()
  }

  expect tab.is_visible("Skip to morning")
}
