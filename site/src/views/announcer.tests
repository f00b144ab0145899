// In draw 3 of Club Night, Moreau has 65.28 m in her for her first throw, and peaks at tick 30.
import test_tabs { wait }
import ../helpers { call, start, text_of }

with test_tabs

// Thirty ticks early, she's 84% warm, and loses 3.6% of 65.28 m, which is 2.36 m.
test "a rushed throw is announced as one" {
  tab = start("Club Night")
  tab.press("1")
  wait(4s)
  tab.press("1")
  wait(3s)
  expect text_of(tab, "aside li p") == "Vera Moreau, 62.92 m, rushed."
}

// She's 69% warm, and loses 5.1% of 65.28 m, which is 3.33 m.
test "a throw that's past the peak is announced as one" {
  set_time_limit(120s)
  tab = start("Club Night")
  wait(20s)
  tab.click("Choose Moreau for the hammer")
  expect call(tab, "hammer") == "Wave in Moreau | Cooling: 69% warm"
  tab.press("1")
  wait(5s)
  tab.press("1")
  wait(4s)
  expect text_of(tab, "aside li p") == "Vera Moreau, 61.95 m, past the peak."
}

test "a foul that was rushed is announced as one" {
  tab = start("Club Night")
  tab.click("Choose Park for the javelin")
  tab.press("2")
  wait(5s)
  expect text_of(tab, "aside li p") == "Zoe Park fouls, rushed."
}

// Novak is two ticks short of her peak at the gun, so her 51.41 becomes 52.55.
test "a race is announced with its winner and its personal bests" {
  set_time_limit(120s)
  tab = start("Club Night")
  wait(53s)
  expect text_of(tab, "aside .at-track p")
    == "Esme Tam takes a lap of honour. | Won by Tam with 51.83 s. 3 personal bests! | They're off!"
  expect text_of(tab, ".at-track .standing")
    == "Done, in 1st place | Done, in 2nd place | Done, in 4th place | Done, in 3rd place"
}
