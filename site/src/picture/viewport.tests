import test_tabs { BoundingBox, BrowserTab, css, wait }
import ../playing { open_town }

with test_tabs

// The focus is left on the picture's frame, which comes just before the open houses.
fn zoom_in(tab: BrowserTab, times: Int) {
  tab.set_frame_rate(8)
  for _ in 0..times { tab.click("Zoom in") }
  tab.focus(css(".zoomable-frame"))
  wait(500ms)
}

// Where the whole scene is drawn, which tells both the pan and the zoom.
fn view_of(tab: BrowserTab) -> BoundingBox { tab.bounding_box(css(".scene")) }

fn is_in_picture(tab: BrowserTab, square: BoundingBox) -> Bool {
  stage = tab.bounding_box(css(".stage"))
  0.0 <= square.x + square.width / 2.0 - stage.x <= stage.width
    and 0.0 <= square.y + square.height / 2.0 - stage.y <= stage.height
}

fn focused_square(tab: BrowserTab) -> BoundingBox {
  tab.bounding_box(css(".site:focus .ring, .house:focus .wall"))
}

test "zoomed in, Tab and N bring each house into the picture, and after Show all they move nothing" {
  set_time_limit(120s)
  (key, houses) = each(("tab", 13), ("n", 25))
  tab = open_town(roofs: 12)
  tab.resize(1366, 800)
  zoom_in(tab, 2)
  width = view_of(tab).width
  for _ in 0..houses {
    tab.press(key)
    wait(500ms)
    expect is_in_picture(tab, focused_square(tab)) and view_of(tab).width.is_near(width, 0.01)
  }

  tab.click("Show all")
  zoom_in(tab, 0)
  whole = view_of(tab)
  for _ in 0..houses {
    tab.press(key)
    wait(250ms)
    expect view_of(tab) == whole
  }
}
