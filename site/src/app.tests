// In draw 3 of Club Night, the hammer opens with Moreau, who peaks from 3 s to 12.3 s, and the
// javelin with Chen, who peaks from 7 s and is in the high jump too. The 400 m is due at 40 s.
import test_tabs { becomes_true, css, open_tab, wait }
import ./helpers { call, start, text_of }

with test_tabs

test "the title has a meet going on behind it, which the number keys leave alone" {
  tab = open_tab("/")
  tab.set_frame_rate(4)
  expect tab.count(css(".person")) == 24 + 4
  tab.press("1")
  expect tab.count(css(".is-closed")) == 0
  wait(2s)
  expect tab.count(css(".is-closed")) > 0
}

test "the clock waits for the briefing to be read, and Back leaves it" {
  tab = open_tab("/")
  tab.set_frame_rate(4)
  tab.click("Club Night")
  wait(5s)
  expect tab.is_visible("Club Night: finish by 15:30")
  expect text_of(tab, ".clock *, .timetable li, .to-come")
    == "14:00 | 90 min left | 400 m 14:40 | Close 15:30 | 22 attempts to go"
  tab.click("Back")
  expect tab.is_visible("Grand Final")
}

test "a throw is waved in, holds the javelin, and is measured" {
  tab = start("Club Night")
  wait(3500ms)
  expect call(tab, "hammer") == "Wave in Moreau | At a peak for 9 s more"
  tab.click(css(".at-hammer .call"))
  expect call(tab, "javelin") == "Chen is held | The hammer has the ground"
  tab.click(css(".at-javelin .call"))
  expect text_of(tab, ".to-come") == "21 attempts to go"
  wait(5s)
  expect call(tab, "hammer") == "Send the measurer | Moreau's mark is waiting"
  tab.press("1")
  wait(3s)
  expect call(tab, "hammer") == "Holm is held | The hammer measurer is in the way"
  wait(2s)
  expect call(tab, "hammer") == "Wave in Holm | Too soon: peaks in 2 s"
}

test "the first throw goes as README.md says, early or late in the time that it gives" {
  (time, clock) = each((3s, "14:03"), (11_750ms, "14:11"))
  tab = start("Club Night")
  expect call(tab, "hammer").starts_with("Wave in Moreau | Too soon")
  wait(time)
  expect text_of(tab, ".clock strong") == clock and tab.count(css(".at-hammer .call.is-go")) == 1
  tab.press("1")
  expect call(tab, "javelin").starts_with("Chen is held")
  expect becomes_true(5s, () => call(tab, "hammer").starts_with("Send the measurer"))
  tab.press("1")
  expect becomes_true(4s, () => text_of(tab, ".headline") == "65.28 m PB!")
}

test "a double click waves in one athlete" {
  tab = start("Club Night")
  tab.double_click(css(".at-high_jump .call"))
  wait(6s)
  expect text_of(tab, ".to-come") == "21 attempts to go"
}

test "a pause stops the clock and takes no orders" {
  tab = start("Club Night")
  wait(2500ms)
  tab.press("p")
  wait(30s)
  tab.press("1")
  expect text_of(tab, ".clock strong, .to-come") == "14:02 | 22 attempts to go"
  tab.press("p")
  wait(2s)
  expect text_of(tab, ".clock strong") == "14:04"
}

test "the keys that resume a meet are just those that pause it" {
  key = each("p", "shift+p", "ctrl+p", "alt+p", "meta+p")
  tab = start("Club Night")
  tab.press(key)
  expect tab.is_visible("Paused") == (key == "p")
  if key != "p" { tab.click("Pause") }
  tab.press(key)
  expect tab.is_visible("Paused") == (key != "p")
}

test "the gentle pace slows the clock" {
  tab = start("Club Night")
  tab.click("Pause")
  tab.click("Gentle")
  tab.click("Resume")
  wait(9s)
  expect text_of(tab, ".clock strong") == "14:05"
}

test "the brisk pace hurries the clock" {
  tab = start("Club Night")
  tab.click("Pause")
  tab.click("Brisk")
  tab.click("Resume")
  wait(7500ms)
  expect text_of(tab, ".clock strong") == "14:10"
  wait(7s)
  expect text_of(tab, ".clock strong") == "14:20"
}

test "an abandoned meet leaves nothing behind for the next" {
  tab = start("Club Night")
  tab.press("1")
  wait(2s)
  tab.click("Pause")
  tab.click("Abandon the meet")
  tab.click("County Championships")
  expect text_of(tab, ".clock strong, .to-come") == "14:00 | 44 attempts to go"
  expect tab.count(css(".is-closed")) == 0
}

test "a race that's held doesn't start until it's released" {
  set_time_limit(120s)
  tab = start("Club Night")
  tab.press("4")
  wait(42s)
  expect call(tab, "track") == "Release the 400 m | You're holding the runners"
  tab.press("4")
  wait(1s)
  expect call(tab, "track") == "Hold the 400 m | On their marks: gun in 3 s"
  expect call(tab, "javelin").ends_with("is due through")
  wait(3s)
  expect call(tab, "track").starts_with("The 400 m is on")
}

test "a race that's held says so until its missing runner is there" {
  set_time_limit(120s)
  tab = start("Grand Final")
  wait(10s)
  tab.press("5")
  expect text_of(tab, ".sign.at-track text:not(.key)") == "Release"
  expect call(tab, "track") == "Release the 400 m | Held, and a runner isn't back yet"
  wait(19s)
  tab.click("Fetch Moreau for the 400 m")
  expect call(tab, "track") == "Release the 400 m | Held, and a runner isn't back yet"
  wait(6s)
  expect call(tab, "track") == "Release the 400 m | You're holding the runners"
}

test "a meet can be played aloud, and muting it is remembered" {
  tab = open_tab("/")
  tab.set_frame_rate(4)
  tab.click("Club Night")
  tab.click("Start the meet")
  tab.press("1")
  tab.press("2")
  expect text_of(tab, ".to-come") == "21 attempts to go"
  expect tab.attribute("Mute", "aria-pressed") == "false"
  tab.click("Mute")
  tab.reload()
  tab.click("Club Night")
  expect tab.attribute(css("[aria-label=Mute]"), "aria-pressed") == "true"
}

test "Escape resumes a paused meet, and leaves a briefing" {
  tab = start("Club Night")
  tab.press("p")
  tab.press("escape")
  wait(1500ms)
  expect text_of(tab, ".clock strong") == "14:01"
  tab.press("p")
  tab.click("Abandon the meet")
  tab.click("Club Night")
  tab.press("escape")
  expect tab.is_visible("Grand Final")
}

test "the clock shows an overrun, and the meet waits for a mark that nobody has measured" {
  set_time_limit(120s)
  tab = start("Club Night")
  tab.press("1")
  wait(97500ms)
  expect text_of(tab, ".clock.is-late *") == "15:37 | 7 min over"
  expect call(tab, "hammer") == "Send the measurer | Moreau's mark is waiting"
  tab.press("1")
  wait(6s)
  expect text_of(tab, ".goals li:nth-child(2) > span:last-child") == "Ended at 15:39, 9 min late"
}

test "clicking about at random breaks nothing" {
  set_time_limit(120s)
  start("Grand Final").run_random_steps(60)
}
