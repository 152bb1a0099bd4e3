import test_tabs { css }
import ../rules/players
import ../visit { figures, resume }

with test_tabs

test "at any time of day, a double click goes just as far as a single one" {
  set_time_limit(180s)

  // The second is the eve of ruin, so its steps lead to the verdict.
  diary = players.play(:idler, 1871, seasons: each(0, 12))
  (once, twice) = (resume(diary), resume(diary, browser: "another"))
  onward = css(".desk .primary")
  for _ in 0..3 {
    once.click(onward)
    twice.double_click(onward)
    expect (twice.texts(onward), figures(twice)) == (once.texts(onward), figures(once))
  }
}

test "the button keeps the focus, so each press of Enter goes one step" {
  tab = test_tabs.open_tab("/")
  tab.focus("Open for the night")
  for next in ["Skip to morning", "On to summer", "Open for the night"] {
    tab.press("enter")
    expect tab.is_focused(next)
  }
}
