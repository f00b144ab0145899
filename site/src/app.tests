// In draw 3 of Club Night, the hammer opens with Moreau, who peaks from 3 s to 12.3 s, and the
// javelin with Chen, who peaks from 7 s and is in the high jump too. The 400 m is due at 40 s.
import test_tabs { BoundingBox, BrowserTab, css, open_tab, wait }
import ./helpers { call, start, text_of }

with test_tabs

test "the title has a meet going on behind it, which the number keys leave alone" {
  tab = open_tab("/")
  tab.set_frame_rate(4)
  expect tab.count(css(".person")) == 24 + 4
  tab.press("1")
  expect tab.count(css(".is-closed")) == 0
  wait(2s)
  expect tab.count(css(".is-closed")) > 0
}

test "the clock waits for the briefing to be read, and Back leaves it" {
  tab = open_tab("/")
  tab.set_frame_rate(4)
  tab.click("Club Night")
  wait(5s)
  expect tab.is_visible("Club Night: finish by 15:30")
  expect text_of(tab, ".clock *, .timetable li, .to-come")
    == "14:00 | 90 min left | 400 m 14:40 | Close 15:30 | 22 attempts to go"
  tab.click("Back")
  expect tab.is_visible("Grand Final")
}

test "a throw is waved in, holds the javelin, and is measured" {
  tab = start("Club Night")
  wait(3500ms)
  expect call(tab, "hammer") == "Wave in Moreau | At a peak for 9 s more"
  tab.click(css(".at-hammer .call"))
  expect call(tab, "javelin") == "Chen is held | The hammer has the ground"
  tab.click(css(".at-javelin .call"))
  expect text_of(tab, ".to-come") == "21 attempts to go"
  wait(5s)
  expect call(tab, "hammer") == "Send the measurer | Moreau's mark is waiting"
  tab.press("1")
  wait(3s)
  expect call(tab, "hammer") == "Holm is held | The hammer measurer is in the way"
  wait(2s)
  expect call(tab, "hammer") == "Wave in Holm | Too soon: peaks in 2 s"
}

test "a double click waves in one athlete" {
  tab = start("Club Night")
  tab.double_click(css(".at-high_jump .call"))
  wait(6s)
  expect text_of(tab, ".to-come") == "21 attempts to go"
}

test "a pause stops the clock and takes no orders" {
  tab = start("Club Night")
  wait(2500ms)
  tab.press("p")
  wait(30s)
  tab.press("1")
  expect text_of(tab, ".clock strong, .to-come") == "14:02 | 22 attempts to go"
  tab.press("p")
  wait(2s)
  expect text_of(tab, ".clock strong") == "14:04"
}

test "the keys that resume a meet are just those that pause it" {
  key = each("p", "shift+p", "ctrl+p", "alt+p", "meta+p")
  tab = start("Club Night")
  tab.press(key)
  expect tab.is_visible("Paused") == (key == "p")
  if key != "p" { tab.click("Pause") }
  tab.press(key)
  expect tab.is_visible("Paused") == (key != "p")
}

test "the gentle pace slows the clock" {
  tab = start("Club Night")
  tab.click("Pause")
  tab.click("Gentle")
  tab.click("Resume")
  wait(9s)
  expect text_of(tab, ".clock strong") == "14:05"
}

test "the brisk pace hurries the clock" {
  tab = start("Club Night")
  tab.click("Pause")
  tab.click("Brisk")
  tab.click("Resume")
  wait(7500ms)
  expect text_of(tab, ".clock strong") == "14:10"
  wait(7s)
  expect text_of(tab, ".clock strong") == "14:20"
}

test "an abandoned meet leaves nothing behind for the next" {
  tab = start("Club Night")
  tab.press("1")
  wait(2s)
  tab.click("Pause")
  tab.click("Abandon the meet")
  tab.click("County Championships")
  expect text_of(tab, ".clock strong, .to-come") == "14:00 | 44 attempts to go"
  expect tab.count(css(".is-closed")) == 0
}

test "a race that's held doesn't start until it's released" {
  set_time_limit(120s)
  tab = start("Club Night")
  tab.press("4")
  wait(42s)
  expect call(tab, "track") == "Release the 400 m | You're holding the runners"
  tab.press("4")
  wait(1s)
  expect call(tab, "track") == "Hold the 400 m | On their marks: gun in 3 s"
  expect call(tab, "javelin").ends_with("is due through")
  wait(3s)
  expect call(tab, "track").starts_with("The 400 m is on")
}

test "a race that's held says so until its missing runner is there" {
  set_time_limit(120s)
  tab = start("Grand Final")
  wait(10s)
  tab.press("5")
  expect text_of(tab, ".sign.at-track text:not(.key)") == "Release"
  expect call(tab, "track") == "Release the 400 m | Held, and a runner isn't back yet"
  wait(19s)
  tab.click("Fetch Moreau for the 400 m")
  expect call(tab, "track") == "Release the 400 m | Held, and a runner isn't back yet"
  wait(6s)
  expect call(tab, "track") == "Release the 400 m | You're holding the runners"
}

test "a meet can be played aloud, and muting it is remembered" {
  tab = open_tab("/")
  tab.set_frame_rate(4)
  tab.click("Club Night")
  tab.click("Start the meet")
  tab.press("1")
  tab.press("2")
  expect text_of(tab, ".to-come") == "21 attempts to go"
  expect tab.attribute("Mute", "aria-pressed") == "false"
  tab.click("Mute")
  tab.reload()
  tab.click("Club Night")
  expect tab.attribute(css("[aria-label=Mute]"), "aria-pressed") == "true"
}

test "the largest meet fits a phone, with every station's button on the screen" {
  tab = start("Grand Final")
  tab.resize(390, 844)
  expect not tab.overflows_horizontally(css("html"))
    and not tab.overflows_horizontally(css(".cards"))
  button = tab.bounding_box(css(".at-track .call"))
  expect button.y + button.height <= 844.0
}

fn is_on_short_phone(box: BoundingBox) -> Bool {
  box.x >= 0.0 and box.y >= 0.0 and box.x + box.width <= 390.0 and box.y + box.height <= 700.0
}

test "on a short phone, every meet's buttons and rows are in view, under a stadium of fair size" {
  set_time_limit(120s)
  (meet, stations) = each(("Club Night", 4), ("County Championships", 5), ("Grand Final", 5))
  tab = start(meet)
  tab.resize(390, 700)
  wait(30s)
  buttons = tab.bounding_boxes(css(".call"))
  expect buttons.size == stations and buttons.all(is_on_short_phone)
  expect tab.bounding_boxes(css(".entrant")).all(is_on_short_phone)
  stadium = tab.bounding_box(css(".stadium"))
  expect stadium.width == 390.0 and stadium.height >= 160.0
}

test "the briefing explains choosing and the letters, and fits a short phone" {
  tab = start("Grand Final")
  tab.resize(390, 700)
  tab.click("Pause")
  for words in [
    "Choose who's next.",
    "Under the 1 on QWERTY, Q warms up, A chooses and Z fetches",
    "R F V and T G B",
  ] {
    expect tab.has_text(css(".briefing"), words)
  }

  expect is_on_short_phone(tab.bounding_box(css(".briefing")))
  expect is_on_short_phone(tab.bounding_box("Resume"))
}

test "Escape resumes a paused meet, and leaves a briefing" {
  tab = start("Club Night")
  tab.press("p")
  tab.press("escape")
  wait(1500ms)
  expect text_of(tab, ".clock strong") == "14:01"
  tab.press("p")
  tab.click("Abandon the meet")
  tab.click("Club Night")
  tab.press("escape")
  expect tab.is_visible("Grand Final")
}

test "the clock shows an overrun, and the meet waits for a mark that nobody has measured" {
  set_time_limit(120s)
  tab = start("Club Night")
  tab.press("1")
  wait(97500ms)
  expect text_of(tab, ".clock.is-late *") == "15:37 | 7 min over"
  expect call(tab, "hammer") == "Send the measurer | Moreau's mark is waiting"
  tab.press("1")
  wait(6s)
  expect text_of(tab, ".goals li:nth-child(2) > span:last-child") == "Ended at 15:39, 9 min late"
}

test "clicking about at random breaks nothing" {
  set_time_limit(120s)
  start("Grand Final").run_random_steps(60)
}

test "the title's stars, and the briefing in any weather, fit a short phone without scrolling" {
  tab = open_tab("/")
  tab.resize(390, 700)
  expect tab.bounding_boxes(css(".meet, .stars")).count(is_on_short_phone) == 3 + 9
  tab.click("County Championships")
  for weather in ["Windy", "Stormy", "Fair"] {
    tab.click(weather)
    briefing = tab.bounding_box(css(".briefing"))
    expect is_on_short_phone(briefing)
    for box in tab.bounding_boxes(css(".briefing h2, .briefing p, .briefing button")) {
      expect box.y >= briefing.y and box.y + box.height <= briefing.y + briefing.height
    }
  }
}

test "on a short phone, the buttons' words about a gust and the storm are all in view" {
  set_time_limit(120s)
  tab = start("Grand Final", weather: "Stormy")
  tab.resize(390, 700)
  for pause in [30s, 20s] {
    wait(pause)
    expect tab.bounding_boxes(css(".call, .entrant")).all(is_on_short_phone)
    buttons = tab.bounding_boxes(css(".call"))
    for i, note in tab.bounding_boxes(css(".call small")) {
      expect note.y + note.height <= buttons[i].y + buttons[i].height
    }

    expect not tab.overflows_horizontally(css("html"))
    for station in ["javelin", "track"] {
      expect not tab.overflows_horizontally(css(".at-{station} .call small"))
    }
  }
}
