import test_tabs { css, open_tab }

with test_tabs

test "the cutaway shows the roof that you inherit" {
  tab = open_tab("/")
  expect (tab.count(css(".beam")), tab.count(css(".beam.sagging"))) == (23, 1)
  expect (tab.count(css(".slates")), tab.count(css(".slates.is-broken"))) == (12, 3)
}

test "eight of the twelve bedrooms have guests, and those under the drips are at risk" {
  tab = open_tab("/")
  expect (tab.count(css(".bedroom")), tab.count(css(".guest"))) == (12, 8)
  expect tab.texts(css(".at-risk .name")) == ["Swan", "Otter", "Coot", "Perch", "Newt", "Toad"]
}

test "the water is drawn along the timbers, and drips from their feet" {
  tab = open_tab("/")
  expect tab.count(css(".course")) == 4
  expect tab.count(css(`.course[d="M525 53V81L490 104L665 262L735 334"]`)) == 1
  expect tab.count(css(`.wood[d="M490 104L665 262"], .wood[d="M665 262L735 334"]`)) == 2
  expect tab.count(css(`.drip[d="M735 334V400"]`)) == 1
}
