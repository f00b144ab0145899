// Small helpers for writing SVG attributes.
import ../rules/geometry { Point }

pub const stadium_top = 26
pub const stadium_view_box = "14 {stadium_top} 976 528"

pub fn pair(place: Point) -> Text { "{place.x.to_fixed(1)},{place.y.to_fixed(1)}" }

pub fn points(places: [Point]) -> Text { places.map(pair).join(" ") }

pub fn moved_to(place: Point) -> Text { "translate({pair(place)})" }
