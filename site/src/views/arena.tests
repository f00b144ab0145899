// These read the drawing back, and judge it by what it shows.
import test_tabs { BrowserTab, css, open_tab, wait }
import ../helpers { start, text_of }
import ../rules/geometry { Area, Point, point }

with test_tabs

fn read_point(text: Str) -> Point {
  (x, some(y)) = text.cut(',') else panic("{text} isn't a point")
  point(x.to_float() else panic("x isn't a number"), y.to_float() else panic("y isn't a number"))
}

fn closed_area(tab: BrowserTab, station: Str) -> Area? {
  target = css(".danger-area.is-closed.at-{station}")
  if tab.count(target) == 0 { return none }
  outline = tab.attribute(target, "points") else panic("the area has no outline")
  Area(outline.words().list().map(read_point))
}

fn place_of(tab: BrowserTab, selector: Str) -> Point {
  transform = tab.attribute(css(selector), "transform") else panic("{selector} has no place")
  read_point(transform.replace("translate(", "").replace(")", ""))
}

fn drawn_places(tab: BrowserTab) -> List<Point> {
  List.filled_by(tab.count(css(".person")), i => place_of(tab, ".person:nth-child({i + 1})"))
}

test "no more than one person is ever drawn in an area that's drawn as closed" {
  set_time_limit(120s)
  tab = open_tab("/")
  tab.set_frame_rate(4)
  var occupied = Set<Text>()
  for _ in 0..90 {
    wait(500ms)
    places = drawn_places(tab)
    for station in ["hammer", "javelin", "high_jump", "long_jump"] {
      area = closed_area(tab, station) else continue
      inside = places.count(place => area.touches(place, 3.0))
      expect inside <= 1
      if inside == 1 { occupied.add(station) }
    }
  }

  expect occupied.size == 4
}

// In draw 3, Moreau's first throw goes 65.28 m, and the sector is drawn at 5.4 units to a metre.
test "a hammer lies as far from the circle as its mark says" {
  tab = start("Club Night")
  wait(4s)
  tab.press("1")
  wait(4s)
  distance = (place_of(tab, ".landing") - point(257.0, 171.0)).length()
  expect distance.is_near(352.5, 0.2)
}

test "the flags stream in a gust, and hang limp otherwise" {
  weather = each("Fair", "Windy")
  tab = start("Club Night", weather: weather)
  wait(7500ms)
  expect tab.count(css(".flag")) == 4 and tab.count(css(".is-streaming")) == 0
  wait(500ms)
  expect tab.count(css(".is-streaming")) == if weather == "Windy" { 4 } else { 0 }
  wait(5s)
  expect tab.count(css(".is-streaming")) == 0
}

test "the storm brings gloom and rain, and the announcer says when play stops and resumes" {
  set_time_limit(120s)
  tab = start("Club Night", weather: "Stormy")
  wait(48500ms)
  expect tab.count(css(".gloom.is-on .rain")) == 0 and tab.count(css("aside .at-weather")) == 0
  wait(500ms)
  expect tab.count(css(".gloom.is-on .rain")) == 1
  expect text_of(tab, ".headline") == "Lightning! Play stops"

  // The signs are drawn after the gloom, and so on top of it.
  expect text_of(tab, ".gloom ~ svg .sign text:not(.key)") == "Held | Held | Held | Hold race"
  wait(14500ms)
  expect tab.count(css(".gloom.is-on .rain")) == 1
  expect text_of(tab, ".at-hammer .entrant:nth-child(2) .countdown") == "4 s"
  wait(500ms)
  expect tab.count(css(".gloom.is-on, .rain")) == 0 and text_of(tab, ".headline") == "Play resumes"
  expect tab.texts(css("aside .at-weather > *")) == [
    "Weather 15:04",
    "The storm has passed, and play resumes.",
    "Weather 14:49",
    "Lightning! Play stops until the storm has passed.",
  ]
}
