import test_tabs { css, open_tab }
import ../visit { till }

with test_tabs

test "no more than four porters can be hired, and dismissing one saves his wage" {
  tab = open_tab("/")
  for _ in 0..4 { tab.click("Hire a porter") }
  expect tab.is_disabled("Hire a porter")
  expect tab.has_text(css(".takings"), "Upkeep and wages come to £76.")
  tab.click("Dismiss a porter")
  expect tab.is_visible("3 porters") and till(tab) == "£80"
  expect tab.has_text(css(".takings"), "Upkeep and wages come to £67.")
}
