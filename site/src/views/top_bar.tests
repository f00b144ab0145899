import test_tabs { css, wait }
import ../helpers { start, text_of }

with test_tabs

test "the timetable is drawn to scale" {
  tab = start("Club Night")
  wait(9s)
  expect (tab.attribute(css(".timetable"), "style") else "").contains("10% 100%")
  expect (tab.attribute(css(".timetable li:first-child"), "style") else "").contains("44.4%")
}

test "the storm is drawn to scale on the timetable, on a phone as well" {
  tab = start("Club Night", weather: "Stormy")
  expect text_of(tab, ".timetable li") == "400 m 14:40 | Storm 14:49–15:04 | Close 15:45"
  for width in [1280, 390] {
    tab.resize(width, 700)
    (day, storm) = (tab.bounding_box(css(".timetable")), tab.bounding_box(css(".timetable .storm")))
    expect day.width > 300.0 and (storm.x - day.x).is_near(day.width * 49.0 / 105.0, 1.0)
    expect storm.width.is_near(day.width * 15.0 / 105.0, 1.0)
  }
}

// The 400 m has its result at 52.1 s.
test "a race's result shows for five seconds of play, in place of a phone's counts" {
  set_time_limit(120s)
  tab = start("Club Night")
  tab.resize(390, 700)
  wait(52s)
  expect tab.count(css(".race-result")) == 0 and tab.is_visible(css(".to-come"))
  wait(1s)
  expect text_of(tab, ".race-result, .to-come") == "400 m: Won by Tam with 51.83 s"
  tab.press("p")
  wait(10s)
  tab.press("p")
  wait(4s)
  expect text_of(tab, ".race-result, .to-come") == "400 m: Won by Tam with 51.83 s"
  wait(1s)
  expect tab.count(css(".race-result")) == 0 and tab.is_visible(css(".to-come"))
}

// The last of its runners withdraws at 89.8 s.
test "a race that nobody ran has no winner" {
  set_time_limit(120s)
  tab = start("Club Night")
  tab.press("4")
  wait(90s)
  expect text_of(tab, ".race-result") == "400 m: Nobody made a mark"
}

test "a result that ends the meet shows until the sheet comes up" {
  set_time_limit(120s)
  tab = start("Club Night", weather: "Stormy")
  wait(81500ms)
  expect text_of(tab, ".race-result").starts_with("400 m: Won by Novak with ")
  wait(1s)
  expect tab.count(css(".results")) == 1
}
