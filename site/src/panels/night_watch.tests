import test_tabs { css, open_tab, wait }
import ../visit { next_day, till }

with test_tabs

test "once every leak is stopped, not a drop gets in, and the morning has a rainbow" {
  set_time_limit(120s)
  tab = open_tab("/")
  for place in [
    "east side of Coot", "east side of Otter", "west side of Swan", "east side of Swan",
  ] {
    tab.click("Bucket over the {place}")
  }

  tab.click("Hire a porter")
  for slates in [
    "West slates 1", "East slates 1", "West slates 5", "East slates 4", "East slates 6",
  ] {
    tab.press_in(slates, "enter")
    tab.click(css(".closer-look button", showing: "Lay new slates"))
    next_day(tab)
  }

  visit.give_order(tab, "East slates 6", "Patch with tar £6")
  expect till(tab) == "£135"
  tab.click("Open for the night")

  // This is in the last hour.
  wait(5.2s)
  expect tab.texts(css(".watch span")) == List.filled(8, "Not a drop gets in.")
  wait(1s)
  expect tab.count(css(".rainbow")) == 1 and tab.is_visible("No complaints")
  expect till(tab) == "£193"
}
