// These read the drawing back, and judge it by what it shows.
import test_tabs { BrowserTab, css, open_tab, wait }
import ../rules/geometry { Area, Point, point }

with test_tabs

fn read_point(text: Str) -> Point {
  (x, some(y)) = text.cut(',') else panic("{text} isn't a point")
  point(x.to_float() else panic("x isn't a number"), y.to_float() else panic("y isn't a number"))
}

fn closed_area(tab: BrowserTab, station: Str) -> Area? {
  target = css(".danger-area.is-closed.at-{station}")
  if tab.count(target) == 0 { return none }
  outline = tab.attribute(target, "points") else panic("the area has no outline")
  Area(outline.words().list().map(read_point))
}

fn drawn_places(tab: BrowserTab) -> List<Point> {
  List.filled_by(tab.count(css(".person")), i => {
    transform = tab.attribute(css(".person:nth-child({i + 1})"), "transform") else panic("no place")
    read_point(transform.replace("translate(", "").replace(")", ""))
  })
}

test "no more than one person is ever drawn in an area that's drawn as closed" {
  set_time_limit(120s)
  tab = open_tab("/")
  tab.set_frame_rate(4)
  var occupied = Set<Text>()
  for _ in 0..90 {
    wait(500ms)
    places = drawn_places(tab)
    for station in ["hammer", "javelin", "high_jump", "long_jump"] {
      area = closed_area(tab, station) else continue
      inside = places.count(place => area.touches(place, 3.0))
      expect inside <= 1
      if inside == 1 { occupied.add(station) }
    }
  }

  expect occupied.size == 4
}
