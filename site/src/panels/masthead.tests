// The switches over the picture. What Wind does to the town is in picture/motion.tests.
import test_tabs { css, open_tab }
import ../playing { open_town }

with test_tabs

test "the sound stays off once it's been turned off" {
  tab = open_town()
  expect tab.attribute("Sound", "aria-pressed") == "true"
  tab.click("Sound")
  tab.reload()
  expect tab.attribute("Sound", "aria-pressed") == "false"
}

// This finds the switches for itself, so that it covers one that's added later.
test "each switch over the picture is the same after a reload, and in another tab" {
  tab = open_town()
  other = open_tab("/")
  var switches = 0
  for place in 1..=tab.count(css(".tools button")) {
    switch = css(".tools button:nth-child({place})")
    before = tab.attribute(switch, "aria-pressed") else continue
    switches += 1
    tab.click(switch)
    tab.reload()
    expect tab.attribute(switch, "aria-pressed") != before
    expect other.attribute(switch, "aria-pressed") != before
  }

  expect switches >= 2
}
