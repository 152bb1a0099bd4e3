import test_tabs { css, open_tab }

with test_tabs

test "the cutaway shows the roof that you inherit" {
  tab = open_tab("/")
  expect (tab.count(css(".beam")), tab.count(css(".beam.sagging"))) == (23, 1)
  expect (tab.count(css(".slates")), tab.count(css(".slates.is-broken"))) == (12, 3)
}
