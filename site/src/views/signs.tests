// In draw 3 of Club Night, Moreau has 65.28 m in her for her first throw, and peaks at tick 30.
import test_tabs { css, wait }
import ../helpers { call, start, text_of }

with test_tabs

test "a throw is run from its sign, and its mark is announced once it's measured" {
  tab = start("Club Night")
  expect text_of(tab, ".sign text:not(.key)") == "Warming up | Warming up | Warming up | Hold race"
  wait(4s)
  tab.click(css(".sign.at-hammer"))
  expect text_of(tab, ".sign text:not(.key)") == "Busy | Held | Warming up | Hold race"
  wait(4s)
  expect tab.count(css("aside li")) == 0 and tab.count(css(".spotlight")) == 0
  tab.click(css(".sign.at-hammer"))
  expect tab.count(css(".spotlight")) == 1
  wait(3s)
  expect text_of(tab, ".headline") == "65.28 m PB!"
  expect text_of(tab, "aside li p") == "Vera Moreau, 65.28 m. A personal best!"
  wait(3s)
  expect tab.count(css(".headline")) == 0
}

// Draw 3 has a gust from 28 s to 33 s.
test "a javelin that's thrown into a gust isn't on gold, and is announced as such" {
  set_time_limit(120s)
  tab = start("Grand Final", weather: "Windy")
  wait(32s)
  expect call(tab, "javelin") == "Wave in Tam | Gust has 1 s left. At a peak"
  expect text_of(tab, ".sign.at-javelin text:not(.key)") == "Gust"
  expect tab.count(css(".at-hammer .is-go")) == 1 and tab.count(css(".at-javelin .is-go")) == 0
  tab.press("2")
  wait(6s)
  tab.press("2")
  wait(3s)
  expect text_of(tab, "aside .at-javelin p") == "Esme Tam, 56.70 m, into a gust."
}
