import test_tabs { css, open_tab }

test "each example's plate is drawn with its layers" with test_tabs {
  tab = open_tab("/")
  expect tab.count(css(".plate")) == 3
  expect tab.count(css(".plate [data-motif]")) == 15
}
