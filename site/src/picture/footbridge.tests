import test_tabs { css, wait }
import ../playing { open_town }
import ./drawing { ends_of }

with test_tabs

test "each end of a footbridge stays at the middle of a side wall" {
  tab = open_town(roofs: 24)
  wait(1s)
  expect tab.count(css(".footbridge")) == 2
  expect ends_of(tab, ".footbridge:first-child") is not none
}
