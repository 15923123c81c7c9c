// Whether the town and the plots are in the picture, and clear of the buttons that lie over it.
import random
import test_tabs { BrowserTab, css, wait }
import ../playing {
  choose, open_free_town, open_saved, open_town, plot, sample_moves, screens, site, straight_tower,
  totals, tower,
}
import ../rules/diary { Diary }
import ../rules/plots { Plot }
import ./drawing { numbers_in, squares }

with test_tabs

test "the camera takes in the whole town" {
  tab = open_town(roofs: 24)
  wait(2s)
  [left, top, width, _] = numbers_in(tab, ".scene", "viewBox") else panic("it has four numbers")
  for square in squares(tab) {
    half = square.extent(1.0, 0.0)
    expect left + half < square.x < left + width - half and top + half < square.y
  }
}

test "choosing a seed brings each plot into the picture, clear of the zoom's buttons" {
  set_time_limit(120s)
  (width, height) = each((1366, 800), (600, 760), (390, 760), (320, 568), (844, 390))
  tab = if each(false, true) { open_free_town() } else { open_town(roofs: 12) }
  tab.resize(width, height)
  tab.set_frame_rate(4)
  tab.click("Zoom in")
  tab.click(css(".seeds"))
  wait(2s)
  expect not tab.overflows_horizontally(css("html"))
  for box in tab.bounding_boxes(css(".hand button")) {
    expect 0.0 <= box.x and box.x + box.width <= F64(width)
  }

  stage = tab.bounding_box(css(".stage"))
  for place in Plot.all {
    box = tab.bounding_box(plot(place))
    expect stage.x <= box.x and box.x + box.width <= stage.x + stage.width
    expect stage.y <= box.y and box.y + box.height <= stage.y + stage.height
    expect not ["Zoom in", "Zoom out", "Show all"].any(name => tab.bounding_box(name).overlaps(box))
  }
}

// A site is an open house with its sign, and the air over it that takes a click.
fn is_clear_of_tools(tab: BrowserTab) -> Bool {
  tools = tab.bounding_box(css(".tools"))
  not tab.bounding_boxes(css(".site")).any(box => box.overlaps(tools))
}

test "the top of a tall town is clear of the buttons, with the wind on or off" {
  set_time_limit(120s)
  tab = open_saved(straight_tower(each(21, 22, 23)), has_touch: true)
  tab.set_frame_rate(4)
  for (width, height) in [(390, 760), (568, 320)] {
    tab.resize(width, height)
    for _ in 0..2 {
      for _ in 0..5 {
        wait(1s)
        expect is_clear_of_tools(tab)
      }

      tab.tap("Wind")
    }
  }
}

// A tower that leans has a tip that rises and falls in the wind. Each flip turns it 20° to the
// right.
test "on any screen and in any wind, no open house lies under the buttons" {
  set_time_limit(120s)
  (lean, roofs, has_touch) =
    each((0, 30, true), (1, 16, false), (2, 26, true), (3, 34, false), (-1, 22, true))
  var rng = random.new(roofs), turn = 0, flips = List<Bool>()
  for _ in 0..roofs {
    is_flipped = if turn == lean { rng.chance(0.5) } else { turn < lean }
    turn += if is_flipped { 1 } else { -1 }
    flips.push(is_flipped)
  }

  tab = open_saved(tower(flips), has_touch: has_touch)
  tab.set_frame_rate(4)
  for (width, height) in screens(30) + List.filled(20, (568, 320)) {
    tab.resize(width, height)
    wait(250ms)
    expect is_clear_of_tools(tab)
  }
}

test "a new house is clear of the buttons even before the camera has caught up" {
  set_time_limit(120s)
  tab = open_saved(straight_tower(4))
  tab.resize(568, 320)
  tab.set_frame_rate(10)
  choose(tab, "Lean-to")
  for roof in 4..12 {
    if roof % 2 == 1 { tab.press("f") }
    tab.press_in(site(2 * roof - 1), "enter")
    for _ in 0..3 {
      expect is_clear_of_tools(tab)
      wait(100ms)
    }
  }

  expect totals(tab)[1] == "48"
}

// These are the widths that the first house had before the buttons were allowed for.
test "a town that's clear of the buttons isn't made smaller for them" {
  set_time_limit(120s)
  (diary, widths) = each(
    (Diary { town: 7 }, [125.9, 50.7, 38.5, 56.2]),
    (Diary { town: 7, moves: sample_moves(12) }, [127.8, 50.7, 38.5, 54.8]),
  )
  tab = open_saved(diary)
  for i, (width, height) in [(1280, 800), (390, 760), (568, 320), (844, 390)] {
    tab.resize(width, height)
    expect tab.bounding_box(css("#house-0 .wall")).width.is_near(widths[i], 0.04 * widths[i])
  }
}
