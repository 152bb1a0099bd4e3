import test_tabs { css, open_tab }
import ../visit { skip_night }

with test_tabs

test "the books have a line for each season, with the latest first" {
  tab = open_tab("/")
  skip_night(tab)
  tab.click("On to summer")
  tab.click("Bucket over the east side of Otter")
  tab.click("Hire a porter")
  skip_night(tab)
  tab.click("The books")
  expect tab.texts(css("tbody td")) == [
    "Summer 1871", "92", "21", "9", "40", "3", "120",
    "Spring 1871", "92", "31", "0", "40", "0", "101",
  ]
}

test "a night isn't in the books until it's over" {
  tab = open_tab("/")
  tab.click("Open for the night")
  tab.click("The books")
  expect tab.is_visible("There's nothing here until your first night.")
}
