import test_tabs { css, open_tab }

with test_tabs

test "the chart has a cell for each hand, and a line for each toss" {
  tab = open_tab("/")
  expect tab.count(css(".cell")) == 22
  expect tab.count(css(".toss")) == 2
}
