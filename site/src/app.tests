import test_tabs { css, open_tab }

with test_tabs

test "the first river's letters are drawn in order" {
  tab = open_tab("/")
  expect tab.texts(css(".tile")).join("") == "CREMUDEDASHALLOWLM"
}
