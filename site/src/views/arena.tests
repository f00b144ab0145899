// These read the drawing back, and judge it by what it shows.
import test_tabs { BrowserTab, css, open_tab, wait }
import ../helpers { start, text_of }
import ../rules/geometry { Area, Point, point }

with test_tabs

fn read_point(text: Str) -> Point {
  (x, some(y)) = text.cut(',') else panic("{text} isn't a point")
  point(x.to_float() else panic("x isn't a number"), y.to_float() else panic("y isn't a number"))
}

fn closed_area(tab: BrowserTab, station: Str) -> Area? {
  target = css(".danger-area.is-closed.at-{station}")
  if tab.count(target) == 0 { return none }
  outline = tab.attribute(target, "points") else panic("the area has no outline")
  Area(outline.words().list().map(read_point))
}

fn place_of(tab: BrowserTab, selector: Str) -> Point {
  transform = tab.attribute(css(selector), "transform") else panic("{selector} has no place")
  read_point(transform.replace("translate(", "").replace(")", ""))
}

fn drawn_places(tab: BrowserTab) -> List<Point> {
  List.filled_by(tab.count(css(".person")), i => place_of(tab, ".person:nth-child({i + 1})"))
}

test "no more than one person is ever drawn in an area that's drawn as closed" {
  set_time_limit(120s)
  tab = open_tab("/")
  tab.set_frame_rate(4)
  var occupied = Set<Text>()
  for _ in 0..90 {
    wait(500ms)
    places = drawn_places(tab)
    for station in ["hammer", "javelin", "high_jump", "long_jump"] {
      area = closed_area(tab, station) else continue
      inside = places.count(place => area.touches(place, 3.0))
      expect inside <= 1
      if inside == 1 { occupied.add(station) }
    }
  }

  expect occupied.size == 4
}

// In draw 3, Moreau's first throw goes 65.28 m, and the sector is drawn at 5.4 units to a metre.
test "a hammer lies as far from the circle as its mark says" {
  tab = start("Club Night")
  wait(4s)
  tab.press("1")
  wait(4s)
  distance = (place_of(tab, ".landing") - point(257.0, 171.0)).length()
  expect distance.is_near(352.5, 0.2)
}

test "the flags stream in a gust, and hang limp otherwise" {
  weather = each("Fair", "Windy")
  tab = start("Club Night", weather: weather)
  wait(7500ms)
  expect tab.count(css(".flag")) == 4 and tab.count(css(".is-streaming")) == 0
  wait(500ms)
  expect tab.count(css(".is-streaming")) == if weather == "Windy" { 4 } else { 0 }
  wait(5s)
  expect tab.count(css(".is-streaming")) == 0
}

test "the storm brings gloom and rain, and the announcer says when play stops and resumes" {
  set_time_limit(120s)
  tab = start("Club Night", weather: "Stormy")
  wait(48500ms)
  expect tab.count(css(".gloom.is-on .rain")) == 0 and tab.count(css("aside .at-weather")) == 0
  wait(500ms)
  expect tab.count(css(".gloom.is-on .rain")) == 1
  expect text_of(tab, ".headline") == "Lightning! Play stops"

  // The signs are drawn after the gloom, and so on top of it.
  expect text_of(tab, ".gloom ~ svg .sign text:not(.key)") == "Held | Held | Held | Hold race"
  wait(14500ms)
  expect tab.count(css(".gloom.is-on .rain")) == 1
  expect text_of(tab, ".at-hammer .entrant:nth-child(2) .countdown") == "4 s"
  wait(500ms)
  expect tab.count(css(".gloom.is-on, .rain")) == 0 and text_of(tab, ".headline") == "Play resumes"
  expect tab.texts(css("aside .at-weather > *")) == [
    "Weather 15:04",
    "The storm has passed, and play resumes.",
    "Weather 14:49",
    "Lightning! Play stops until the storm has passed.",
  ]
}

const flag_bearer = ".person:has(.winners-flag)"

test "a winner carries a flag round her lane, and has none once she's round" {
  set_time_limit(120s)
  tab = start("Club Night")
  wait(52s)
  expect tab.count(css(flag_bearer)) == 0

  // The frames are 0.1 s before her times, in which she goes about 14 units.
  for (pause, place) in [
    (1s, point(700.0, 476.5)),
    (7s, point(300.0, 103.5)),
    (7s, point(700.0, 476.5)),
  ] {
    wait(pause)
    expect tab.count(css(flag_bearer)) == 1
    expect (place_of(tab, flag_bearer) - place).length() < 15.0
  }

  wait(250ms)
  expect tab.count(css(flag_bearer)) == 0 and not drawn_places(tab).has(point(650.0, 448.0))
  wait(1750ms)
  expect tab.count(css(flag_bearer)) == 0 and drawn_places(tab).has(point(650.0, 448.0))
}

// Draw 3's winner is in the inside lane, and draw 1's in the outside lane. On a screen this short,
// the drawing has no room above it.
test "on a phone, the whole of a winner's flag is in view on the back straight" {
  set_time_limit(120s)
  tab = start("Club Night", draw: each(3, 1))
  tab.resize(390, 620)
  wait(59s)
  (flag, head) = (tab.bounding_box(css(".colors")), tab.bounding_box(css("{flag_bearer} .head")))
  expect flag.width >= 12.0 and flag.height >= 8.0
  expect tab.bounding_box(css(".arena")).y <= flag.y < head.y
}

test "the sheet comes up while a winner is still on her lap" {
  set_time_limit(120s)
  tab = start("Club Night", weather: "Stormy")
  wait(80500ms)
  expect tab.count(css(flag_bearer)) == 1
  expect text_of(tab, "aside .at-track p").starts_with("Greta Novak takes a lap of honour.")
  wait(2s)
  expect text_of(tab, ".goals li:nth-child(2) > span:last-child").starts_with("Ended at 15:20")
}
