import test_tabs { css, open_tab, wait }

with test_tabs

test "the stadium has everybody in it, and they move" {
  tab = open_tab("/")
  tab.set_frame_rate(4)
  expect tab.count(css(".person")) == 24 + 4 and tab.count(css(".official")) == 4
  before = tab.attribute(css(".official.at-hammer"), "transform")
  expect test_tabs.becomes_true(
    30s,
    () => tab.attribute(css(".official.at-hammer"), "transform") != before,
  )
}
