import test_tabs { css, open_tab }

with test_tabs

test "the picture shows the houses, their signs and the snails" {
  tab = open_tab("/")
  expect tab.texts(css(".scene .sign")) == ["HEDGE", "LEDGE", ""]
  expect tab.count(css(".scene .snail")) == 1
}
