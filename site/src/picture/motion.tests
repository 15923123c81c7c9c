import test_tabs { BrowserTab, open_blank_tab, wait }
import ../playing { open_town, open_tree, site }
import ../rules/samples { grazing_tree }
import ./drawing { Square, squares }

with test_tabs

// The first house is 100 wide, so this is in hundredths of its width.
fn farthest_move(from: [Square], to: [Square]) -> F64 {
  var farthest = 0.0
  for i, square in from {
    farthest = max(farthest, (to[i].x - square.x).hypot(to[i].y - square.y))
  }

  farthest
}

fn film(tab: BrowserTab, frames: Int) -> List<List<Square>> {
  tab.set_frame_rate(30)
  List.filled_by(frames, _ => {
    wait(33ms)
    squares(tab)
  })
}

test "a tight town is drawn swaying, and no house jumps" {
  set_time_limit(120s)
  frames = film(open_tree(grazing_tree()), 300)
  for i in 1..frames.size { expect farthest_move(frames[i - 1], frames[i]) <= 1.5 }
  expect frames.any(frame => farthest_move(frames[0], frame) >= 2.0)
}

fn is_swaying(tab: BrowserTab) -> Bool {
  before = squares(tab)
  wait(1s)
  squares(tab) != before
}

test "the air is still for someone who has asked for less motion" {
  tab = open_blank_tab()
  tab.set_reduced_motion(true)
  tab.visit("/")
  tab.click(site(0))
  before = squares(tab)
  wait(1s)
  expect squares(tab) == before
  tab.click("Wind")
  wait(1s)
  expect squares(tab) != before
}

test "the wind stays off once it's been turned off" {
  tab = open_town(roofs: 2)
  expect is_swaying(tab)
  tab.click("Wind")
  tab.reload()
  expect tab.attribute("Wind", "aria-pressed") == "false" and not is_swaying(tab)
}

test "the browser's wish for less motion decides until the switch is used, and then the switch does" {
  set_time_limit(120s)
  (wished_first, wished_later, clicks) = (each(false, true), each(false, true), each(0, 1, 2))
  tab = open_town(roofs: 2)
  tab.set_frame_rate(4)
  tab.set_reduced_motion(wished_first)
  tab.reload()
  for _ in 0..clicks { tab.click("Wind") }
  tab.set_reduced_motion(wished_later)
  tab.reload()
  is_on = match clicks {
    0 => not wished_later
    1 => wished_first
    else => not wished_first
  }

  expect tab.attribute("Wind", "aria-pressed") == "{is_on}" and is_swaying(tab) == is_on
}
