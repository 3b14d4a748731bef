import test_tabs { css, open_tab }

test "the page draws a sheet of scrap" with test_tabs {
  expect open_tab("/").count(css(".object > g")) == 96
}
