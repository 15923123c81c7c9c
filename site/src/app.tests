import test_tabs { css, open_tab }

with test_tabs

test "a town starts as one house with a bear in it, under four pools of sunlight" {
  tab = open_tab("/")
  expect tab.attribute(css(".house"), "data-home") == "bear"
  expect tab.attribute(css(".house"), "transform") == "matrix(1 0 0 1 0 -50)"
  expect tab.texts(css(".pool")) == List.filled(4, "+2 roofs")
}
