// In draw 3 of Club Night, Moreau has 65.28 m in her for her first throw, and peaks at tick 30.
import test_tabs { css, wait }
import ../helpers { start, text_of }

with test_tabs

test "a throw is run from its sign, and its mark is announced once it's measured" {
  tab = start("Club Night")
  expect text_of(tab, ".sign text:not(.key)") == "Warming up | Warming up | Warming up | Hold race"
  wait(4s)
  tab.click(css(".sign.at-hammer"))
  expect text_of(tab, ".sign text:not(.key)") == "Busy | Held | Warming up | Hold race"
  wait(4s)
  expect tab.count(css("aside li")) == 0 and tab.count(css(".spotlight")) == 0
  tab.click(css(".sign.at-hammer"))
  expect tab.count(css(".spotlight")) == 1
  wait(3s)
  expect text_of(tab, ".headline") == "65.28 m PB!"
  expect text_of(tab, "aside li p") == "Vera Moreau, 65.28 m. A personal best!"
  wait(3s)
  expect tab.count(css(".headline")) == 0
}

// Thirty ticks early, she's 84% warm, and loses 3.6% of 65.28 m, which is 2.36 m.
test "a rushed throw is announced as one" {
  tab = start("Club Night")
  tab.press("1")
  wait(4s)
  tab.press("1")
  wait(3s)
  expect text_of(tab, "aside li p") == "Vera Moreau, 62.92 m, rushed."
}

// Novak is two ticks short of her peak at the gun, so her 51.41 becomes 52.55.
test "a race is announced with its winner and its personal bests" {
  set_time_limit(120s)
  tab = start("Club Night")
  wait(53s)
  expect text_of(tab, "aside .at-track p")
    == "Won by Tam with 51.83 s. 3 personal bests! | They're off!"
  expect text_of(tab, ".at-track .standing")
    == "Done, in 1st place | Done, in 2nd place | Done, in 4th place | Done, in 3rd place"
}
