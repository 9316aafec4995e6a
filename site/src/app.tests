import test_tabs { css, open_tab }

with test_tabs

test "the page opens on an example sea" {
  tab = open_tab("/")
  expect tab.attribute(css("svg"), "aria-label") == "The Marrow Sea"
  expect tab.count(css(".coast")) == 1
}
