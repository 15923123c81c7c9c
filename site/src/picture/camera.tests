// Whether the town is framed clear of Undo and the buttons beside it.
import test_tabs { BrowserTab, css, wait }
import ../playing { middle_of, open_saved, roof_on, totals, touch }
import ../rules/diary { Diary }

with test_tabs

// Each Lean-to goes on the newest larger house.
fn tower(flips: [Bool]) -> Diary {
  moves =
    List.filled_by(flips.size, i => roof_on(max(0, 2 * i - 1), :lean_to, is_flipped: flips[i]))
  Diary { town: 7, mode: :free, moves }
}

fn straight_tower(roofs: Int) -> Diary { tower(List.filled_by(roofs, i => i % 4 is 1 | 2)) }

// A site is an open house with its sign, and the air over it that takes a click.
fn is_clear_of_buttons(tab: BrowserTab) -> Bool {
  buttons = tab.bounding_box(css(".tools"))
  not tab.bounding_boxes(css(".site")).any(box => box.overlaps(buttons))
}

test "a tap on the + at the top of a tall town tries a roof there, and another builds it" {
  set_time_limit(120s)
  tab = open_saved(straight_tower(23), has_touch: true)
  tab.resize(390, 760)
  tab.set_frame_rate(4)
  if each(false, true) { tab.tap("Wind") }
  for roofs_left in ["37", "36"] {
    touch(tab, middle_of(tab, css("#site-45 .sign")))
    tab.finger_up()
    expect totals(tab)[1] == roofs_left
    expect tab.is_visible("571 tiles = 286 + 285") == (roofs_left == "37")
  }
}

test "the top of a tall town is clear of the buttons, with the wind on or off" {
  set_time_limit(120s)
  tab = open_saved(straight_tower(each(21, 22, 23)), has_touch: true)
  tab.set_frame_rate(4)
  for (width, height) in [(390, 760), (568, 320)] {
    tab.resize(width, height)
    for _ in 0..2 {
      for _ in 0..5 {
        wait(1s)
        expect is_clear_of_buttons(tab)
      }

      tab.tap("Wind")
    }
  }
}
