import test_tabs { css, open_tab }

with test_tabs

test "a first visit opens the sample town" {
  tab = open_tab("/")
  expect tab.is_visible("Wickerford") and tab.count(css(".person")) == 6
}
