import test_tabs { BrowserTab, css, wait }
import ../helpers { call, start, text_of }
import ../rules/fixtures { hammer, javelin }

with test_tabs

// How far down the drawing a headline is.
fn height_of(tab: BrowserTab, words: Str) -> F64 {
  place = tab.attribute(css(".headline", text: words), "transform") else ""
  place.cut(',').1?.replace(")", "").to_float()
    else panic("{text_of(tab, ".headline")} has no place")
}

test "a foul is announced, uses up an attempt and needs no measurer" {
  set_time_limit(120s)
  tab = start("Club Night")
  wait(32s)
  tab.click("Choose Park for the javelin")
  tab.press("2")
  wait(5s)
  expect text_of(tab, ".headline") == "Foul" and text_of(tab, "aside li p") == "Zoe Park fouls."
  expect tab.attribute(css(".at-javelin .entrant:last-child .dots"), "aria-label") == "1 of 2 taken"
  expect call(tab, "javelin").starts_with("Wave in Chen | ")
}

test "a wind-aided jump has its w on the field, the screen and the card, and is no personal best" {
  set_time_limit(120s)
  tab = start("Grand Final", weather: "Windy")
  wait(23s)
  tab.click("Warm up Moreau for the long jump")
  for pause in [2s, 3s, 4s, 3s] {
    wait(pause)
    tab.press("4")
  }

  wait(2s)
  expect text_of(tab, ".headline") == "6.47w"
  expect text_of(tab, "aside .at-long_jump p").starts_with("Vera Moreau, 6.47w, wind-aided. | ")
  expect text_of(tab, ".at-long_jump .best") == "6.47w | 6.39"
}

test "a shared lap of honour names both winners, and leaves the result in view" {
  set_time_limit(120s)
  tab = start("Club Night", draw: 174)
  tab.resize(1280, 600)
  wait(53s)
  expect tab.texts(css("aside .at-track p"))[..2] == [
    "Priya Diallo and Zoe Marsh take a lap of honour.",
    "Won by Diallo and Marsh with 52.70 s. 2 personal bests!",
  ]

  // The last 48 pixels of the announcer's screen fade out.
  (screen, line) = (tab.bounding_box(css("aside")), tab.bounding_boxes(css("aside .at-track"))[1])
  expect line.y + line.height <= screen.y + screen.height - 48.0

  heights = ["2 PBs!", "Lap of honour: Diallo and Marsh"].map(words => height_of(tab, words))
  expect heights[0] + 21.0 <= heights[1] <= 545.0
}

test "a withdrawal floats over the field with the athlete's name" {
  set_time_limit(120s)
  (weather, time) = each(("Fair", 52s), ("Stormy", 67s))
  tab = start("Club Night", weather: weather)
  wait(time)
  expect not text_of(tab, ".headline").contains("Moreau")
  wait(250ms)
  expect tab.texts(css(".headline")).has("Withdrawn: Moreau")
}

// The runners withdraw at 87.4 s, 88.2 s, 88.9 s and 89.8 s.
test "the names of those who withdraw together are on separate lines" {
  set_time_limit(120s)
  tab = start("Club Night")
  tab.press("4")
  wait(89s)
  names = ["Lund", "Tam", "Varga"]
  heights = names.map(name => height_of(tab, "Withdrawn: {name}"))
  expect heights[0] + 21.0 <= heights[1] and heights[1] + 21.0 <= heights[2]
}

fn height_before(later: [Happening]) -> F64? {
  place_of(:withdrawal(hammer, 0), later.map(what => News { time: 0, what }))?.y
}

test "a name makes way only for headlines that show in its own place" {
  expect height_before([]) == 330.0 and height_before([:attempt(hammer, 1, 0)]) == 308.0
  expect height_before([:withdrawal(hammer, 1), :withdrawal(hammer, 2), :finish(hammer)]) == 286.0
  expect height_before([:withdrawal(javelin, 0), :gun(:one_lap), :suspension]) == 330.0
  expect place_of(:finish(hammer), []) is none
}
