// These read the drawing back, and judge it by what it shows.
import test_tabs { BrowserTab, css, open_tab, wait }
import ../helpers { start }
import ../rules/geometry { Area, Point, point }

with test_tabs

fn read_point(text: Str) -> Point {
  (x, some(y)) = text.cut(',') else panic("{text} isn't a point")
  point(x.to_float() else panic("x isn't a number"), y.to_float() else panic("y isn't a number"))
}

fn closed_area(tab: BrowserTab, station: Str) -> Area? {
  target = css(".danger-area.is-closed.at-{station}")
  if tab.count(target) == 0 { return none }
  outline = tab.attribute(target, "points") else panic("the area has no outline")
  Area(outline.words().list().map(read_point))
}

fn place_of(tab: BrowserTab, selector: Str) -> Point {
  transform = tab.attribute(css(selector), "transform") else panic("{selector} has no place")
  read_point(transform.replace("translate(", "").replace(")", ""))
}

fn drawn_places(tab: BrowserTab) -> List<Point> {
  List.filled_by(tab.count(css(".person")), i => place_of(tab, ".person:nth-child({i + 1})"))
}

test "no more than one person is ever drawn in an area that's drawn as closed" {
  set_time_limit(120s)
  tab = open_tab("/")
  tab.set_frame_rate(4)
  var occupied = Set<Text>()
  for _ in 0..90 {
    wait(500ms)
    places = drawn_places(tab)
    for station in ["hammer", "javelin", "high_jump", "long_jump"] {
      area = closed_area(tab, station) else continue
      inside = places.count(place => area.touches(place, 3.0))
      expect inside <= 1
      if inside == 1 { occupied.add(station) }
    }
  }

  expect occupied.size == 4
}

// In draw 3, Moreau's first throw goes 65.28 m, and the sector is drawn at 5.4 units to a metre.
test "a hammer lies as far from the circle as its mark says" {
  tab = start("Club Night")
  wait(4s)
  tab.press("1")
  wait(4s)
  distance = (place_of(tab, ".landing") - point(257.0, 171.0)).length()
  expect distance.is_near(352.5, 0.2)
}
