// Whether the town is framed clear of Undo and the buttons beside it.
import random
import test_tabs { BrowserTab, css, wait }
import ../playing { choose, open_saved, sample_moves, screens, site, straight_tower, totals, tower }
import ../rules/diary { Diary }

with test_tabs

// A site is an open house with its sign, and the air over it that takes a click.
fn is_clear_of_buttons(tab: BrowserTab) -> Bool {
  buttons = tab.bounding_box(css(".tools"))
  not tab.bounding_boxes(css(".site")).any(box => box.overlaps(buttons))
}

test "the top of a tall town is clear of the buttons, with the wind on or off" {
  set_time_limit(120s)
  tab = open_saved(straight_tower(each(21, 22, 23)), has_touch: true)
  tab.set_frame_rate(4)
  for (width, height) in [(390, 760), (568, 320)] {
    tab.resize(width, height)
    for _ in 0..2 {
      for _ in 0..5 {
        wait(1s)
        expect is_clear_of_buttons(tab)
      }

      tab.tap("Wind")
    }
  }
}

// A tower that leans has a tip that rises and falls in the wind. Each flip turns it 20° to the
// right.
test "on any screen and in any wind, no open house lies under the buttons" {
  set_time_limit(120s)
  (lean, roofs, has_touch) =
    each((0, 30, true), (1, 16, false), (2, 26, true), (3, 34, false), (-1, 22, true))
  var rng = random.new(roofs), turn = 0, flips = List<Bool>()
  for _ in 0..roofs {
    is_flipped = if turn == lean { rng.chance(0.5) } else { turn < lean }
    turn += if is_flipped { 1 } else { -1 }
    flips.push(is_flipped)
  }

  tab = open_saved(tower(flips), has_touch: has_touch)
  tab.set_frame_rate(4)
  for (width, height) in screens(30) + List.filled(20, (568, 320)) {
    tab.resize(width, height)
    wait(250ms)
    expect is_clear_of_buttons(tab)
  }
}

test "a new house is clear of the buttons even before the camera has caught up" {
  set_time_limit(120s)
  tab = open_saved(straight_tower(4))
  tab.resize(568, 320)
  tab.set_frame_rate(10)
  choose(tab, "Lean-to")
  for roof in 4..12 {
    if roof % 2 == 1 { tab.press("f") }
    tab.press_in(site(2 * roof - 1), "enter")
    for _ in 0..3 {
      expect is_clear_of_buttons(tab)
      wait(100ms)
    }
  }

  expect totals(tab)[1] == "48"
}

// These are the widths that the first house had before the buttons were allowed for.
test "a town that's clear of the buttons isn't made smaller for them" {
  set_time_limit(120s)
  (diary, widths) = each(
    (Diary { town: 7 }, [125.9, 50.7, 38.5, 56.2]),
    (Diary { town: 7, moves: sample_moves(12) }, [127.8, 50.7, 38.5, 54.8]),
  )
  tab = open_saved(diary)
  for i, (width, height) in [(1280, 800), (390, 760), (568, 320), (844, 390)] {
    tab.resize(width, height)
    expect tab.bounding_box(css("#house-0 .wall")).width.is_near(widths[i], 0.04 * widths[i])
  }
}
