import test_tabs { css, open_tab }

test "the page draws the flock and its cups" with test_tabs {
  tab = open_tab("/")
  expect tab.count(css(".stage .bird")) == 6 and tab.count(css(".cup")) == 3
}
