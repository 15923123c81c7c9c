// The page as a whole. Each part's own tests are beside it.
import test_tabs { css, open_tab, role, wait }
import ./playing { open_free_town, open_town, room, sample_moves, site, totals }

with test_tabs

test "every tooltip on the page can be reached by Tab, or by going from house to house" {
  set_time_limit(120s)
  tab = open_free_town(moves: sample_moves(2))
  tab.set_frame_rate(4)
  step = each("n", "p")
  var tips = Set<Text>()
  for key in List.filled(31, "tab") + List.filled(5, step) {
    tab.press(key)
    wait(500ms)
    for tip in tab.texts(role(:tooltip)) { tips.add(tip) }
  }

  expect tips.size == tab.count(css("[data-tip]"))
}

test "README.md's first move goes as it says" {
  tab = open_tab("/")
  tab.click("New town")
  expect tab.is_checked("With three dealt roofs, for a score")
  tab.type(css("dialog [inputmode]"), "7")
  tab.click("Plant it")
  expect room(tab, 0).ends_with("for Bruno the bear") and totals(tab)[0] == "8"

  tab.click(css(".roof-card", showing: "Barn"))
  tab.hover(site(0))
  expect tab.texts(css(".advice h2, .advice p:not(.extras)")) == [
    "10,000 tiles = 6,710 + 3,290",
    "6,710 tiles at 35°, for Ursula the bear",
    "3,290 tiles at 55°, for Ada",
  ]

  tab.click(site(0))
  expect tab.is_visible("Ursula the bear and Ada moved in.") and totals(tab) == ["21", "15"]
}

test "a phone shows the picture, the hand and the whole line at once" {
  tab = open_town(roofs: 8)
  (width, height) = each((390, 760), (844, 390))
  tab.resize(width, height)
  wait(1s)
  expect not tab.overflows_horizontally(css("html"))
  (register, last) =
    (tab.bounding_box(css(".register")), tab.bounding_box(css(".line li:last-child")))
  expect last.y + last.height <= register.y + register.height
  buttons = tab.bounding_box(css(".tools"))
  expect not tab.bounding_boxes(css(".house")).any(house => house.overlaps(buttons))
  for box in tab.bounding_boxes(css(".house, .roof-card, .line li")) {
    expect box.x >= 0.0 and box.x + box.width <= F64(width)
    expect box.y >= 0.0 and box.y + box.height <= F64(height)
  }
}

test "random clicks and keys never break the page" {
  set_time_limit(120s)
  tab = open_town(roofs: each(0, 13, 22))
  tab.set_frame_rate(4)
  tab.run_random_steps(40)
}
