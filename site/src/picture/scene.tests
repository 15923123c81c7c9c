// What the picture starts with, and finding out who lives in its houses.
import test_tabs { css, role, wait }
import ../playing { open_free_town, open_town }

with test_tabs

test "a town starts as one house with a bear in it, under four pools of sunlight" {
  tab = open_town()
  expect tab.attribute(css(".house"), "data-home") == "bear"
  expect tab.attribute(css(".house"), "transform") == "matrix(1 0 0 1 0 -50)"
  expect tab.texts(css(".pool")) == List.filled(4, "+2 roofs")
}

test "a free town's pools offer no roofs" {
  tab = open_free_town()
  expect tab.count(css(".pool")) == 4 and not tab.has_text(css(".scene"), "+2 roofs")
}

test "the keyboard can find out who lives in a house, as the pointer can" {
  tab = open_town(roofs: 1)
  if each(true, false) { tab.hover(css(".house:first-child")) } else { tab.press("n") }
  wait(1s)
  expect tab.texts(role(:tooltip)) == ["10,000 tiles at 0°, for Bruno the bear"]
}

test "holding N goes on from house to house" {
  tab = open_town(roofs: 1)
  tab.key_down("n")
  for _ in 0..2 { tab.key_repeat("n") }
  wait(1s)
  expect tab.texts(role(:tooltip)) == ["3,290 tiles at 55°, for Ada"]
}

test "P starts at the last house, and N and P go round the ends" {
  tab = open_town(roofs: 1)
  (first, last) = ("10,000 tiles at 0°, for Bruno the bear", "3,290 tiles at 55°, for Ada")
  for (key, label) in [("p", last), ("n", first), ("p", last)] {
    tab.press(key)
    expect tab.name_of(css(".house:focus")) == label
  }
}
