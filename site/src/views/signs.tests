// In draw 3 of Club Night, Moreau has 65.28 m in her for her first throw, and peaks at tick 30.
import test_tabs { BrowserTab, css, wait }
import ../helpers { call, start, text_of }

with test_tabs

// How far down the drawing a headline is.
fn height_of(tab: BrowserTab, words: Str) -> F64 {
  place = tab.attribute(css(".headline", text: words), "transform") else ""
  place.cut(',').1?.replace(")", "").to_float()
    else panic("{text_of(tab, ".headline")} has no place")
}

test "a throw is run from its sign, and its mark is announced once it's measured" {
  tab = start("Club Night")
  expect text_of(tab, ".sign text:not(.key)") == "Warming up | Warming up | Warming up | Hold race"
  wait(4s)
  tab.click(css(".sign.at-hammer"))
  expect text_of(tab, ".sign text:not(.key)") == "Busy | Held | Warming up | Hold race"
  wait(4s)
  expect tab.count(css("aside li")) == 0 and tab.count(css(".spotlight")) == 0
  tab.click(css(".sign.at-hammer"))
  expect tab.count(css(".spotlight")) == 1
  wait(3s)
  expect text_of(tab, ".headline") == "65.28 m PB!"
  expect text_of(tab, "aside li p") == "Vera Moreau, 65.28 m. A personal best!"
  wait(3s)
  expect tab.count(css(".headline")) == 0
}

// Thirty ticks early, she's 84% warm, and loses 3.6% of 65.28 m, which is 2.36 m.
test "a rushed throw is announced as one" {
  tab = start("Club Night")
  tab.press("1")
  wait(4s)
  tab.press("1")
  wait(3s)
  expect text_of(tab, "aside li p") == "Vera Moreau, 62.92 m, rushed."
}

// She's 69% warm, and loses 5.1% of 65.28 m, which is 3.33 m.
test "a throw that's past the peak is announced as one" {
  set_time_limit(120s)
  tab = start("Club Night")
  wait(20s)
  tab.click("Choose Moreau for the hammer")
  expect call(tab, "hammer") == "Wave in Moreau | Cooling: 69% warm"
  tab.press("1")
  wait(5s)
  tab.press("1")
  wait(4s)
  expect text_of(tab, "aside li p") == "Vera Moreau, 61.95 m, past the peak."
}

test "a foul is announced, uses up an attempt and needs no measurer" {
  set_time_limit(120s)
  tab = start("Club Night")
  wait(32s)
  tab.click("Choose Park for the javelin")
  tab.press("2")
  wait(5s)
  expect text_of(tab, ".headline") == "Foul" and text_of(tab, "aside li p") == "Zoe Park fouls."
  expect tab.attribute(css(".at-javelin .entrant:last-child .dots"), "aria-label") == "1 of 2 taken"
  expect call(tab, "javelin").starts_with("Wave in Chen | ")
}

test "a foul that was rushed is announced as one" {
  tab = start("Club Night")
  tab.click("Choose Park for the javelin")
  tab.press("2")
  wait(5s)
  expect text_of(tab, "aside li p") == "Zoe Park fouls, rushed."
}

// Novak is two ticks short of her peak at the gun, so her 51.41 becomes 52.55.
test "a race is announced with its winner and its personal bests" {
  set_time_limit(120s)
  tab = start("Club Night")
  wait(53s)
  expect text_of(tab, "aside .at-track p")
    == "Esme Tam takes a lap of honour. | Won by Tam with 51.83 s. 3 personal bests! | They're off!"
  expect text_of(tab, ".at-track .standing")
    == "Done, in 1st place | Done, in 2nd place | Done, in 4th place | Done, in 3rd place"
}

test "a shared lap of honour names both winners, and leaves the result in view" {
  set_time_limit(120s)
  tab = start("Club Night", draw: 174)
  tab.resize(1280, 600)
  wait(53s)
  expect tab.texts(css("aside .at-track p"))[..2] == [
    "Priya Diallo and Zoe Marsh take a lap of honour.",
    "Won by Diallo and Marsh with 52.70 s. 2 personal bests!",
  ]

  // The last 48 pixels of the announcer's screen fade out.
  (screen, line) = (tab.bounding_box(css("aside")), tab.bounding_boxes(css("aside .at-track"))[1])
  expect line.y + line.height <= screen.y + screen.height - 48.0

  heights = ["2 PBs!", "Lap of honour: Diallo and Marsh"].map(words => height_of(tab, words))
  expect heights[0] + 21.0 <= heights[1] <= 545.0
}

// Draw 3 has a gust from 28 s to 33 s.
test "a javelin that's thrown into a gust isn't on gold, and is announced as such" {
  set_time_limit(120s)
  tab = start("Grand Final", weather: "Windy")
  wait(32s)
  expect call(tab, "javelin") == "Wave in Tam | Gust has 1 s left. At a peak"
  expect text_of(tab, ".sign.at-javelin text:not(.key)") == "Gust"
  expect tab.count(css(".at-hammer .is-go")) == 1 and tab.count(css(".at-javelin .is-go")) == 0
  tab.press("2")
  wait(6s)
  tab.press("2")
  wait(3s)
  expect text_of(tab, "aside .at-javelin p") == "Esme Tam, 56.70 m, into a gust."
}

test "a wind-aided jump has its w on the field, the screen and the card, and is no personal best" {
  set_time_limit(120s)
  tab = start("Grand Final", weather: "Windy")
  wait(23s)
  tab.click("Warm up Moreau for the long jump")
  for pause in [2s, 3s, 4s, 3s] {
    wait(pause)
    tab.press("4")
  }

  wait(2s)
  expect text_of(tab, ".headline") == "6.47w"
  expect text_of(tab, "aside .at-long_jump p").starts_with("Vera Moreau, 6.47w, wind-aided. | ")
  expect text_of(tab, ".at-long_jump .best") == "6.47w | 6.39"
}

test "a withdrawal floats over the field with the athlete's name" {
  set_time_limit(120s)
  (weather, time) = each(("Fair", 52s), ("Stormy", 67s))
  tab = start("Club Night", weather: weather)
  wait(time)
  expect not text_of(tab, ".headline").contains("Moreau")
  wait(250ms)
  expect tab.texts(css(".headline")).has("Withdrawn: Moreau")
}

// The runners withdraw at 87.4 s, 88.2 s, 88.9 s and 89.8 s.
test "the names of those who withdraw together are on separate lines" {
  set_time_limit(120s)
  tab = start("Club Night")
  tab.press("4")
  wait(89s)
  names = ["Lund", "Tam", "Varga"]
  heights = names.map(name => height_of(tab, "Withdrawn: {name}"))
  expect heights[0] + 21.0 <= heights[1] and heights[1] + 21.0 <= heights[2]
}
