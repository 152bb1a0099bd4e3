import test_tabs { css, open_tab }

with test_tabs

test "the cutaway shows the roof that you inherit" {
  tab = open_tab("/")
  expect (tab.count(css(".beam")), tab.count(css(".beam.sagging"))) == (23, 1)
  expect (tab.count(css(".slates")), tab.count(css(".slates.is-broken"))) == (12, 3)
}

test "eight of the twelve bedrooms have guests, and those under the drips are at risk" {
  tab = open_tab("/")
  expect (tab.count(css(".bedroom")), tab.count(css(".guest"))) == (12, 8)
  expect tab.texts(css(".at-risk .name")) == ["Swan", "Otter", "Coot", "Perch", "Newt", "Toad"]
}
