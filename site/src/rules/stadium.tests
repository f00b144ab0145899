import ./events { Race }
import ./programme { Programme, runners_in_a_race }

const largest_field = max(runners_in_a_race, Programme.grand_final.entrants)

fn areas_at(place: Point) -> List<Field> {
  Field.all.filter(field => is_in_danger_area(field, place))
}

test "the events that share ground are those whose areas overlap" {
  var overlaps = Set<(Field, Field)>()
  for x in 0..1000 by 5 {
    for y in 0..580 by 5 {
      here = areas_at(point(F64(x), F64(y)))
      for field in here {
        for other in here { overlaps.add((field, other)) }
      }
    }
  }

  for field in Field.all {
    for other in Field.all {
      expect share_ground(field, other) == overlaps.has((field, other))
    }
  }
}

test "every lane crosses the javelin's run-up and then the high jump's" {
  lane = each(0..lane_count)
  var crossed = List<Field>()
  for step in 0..1000 {
    for field in areas_at(track_point(lane, F64(step) / 1000.0)) {
      if not crossed.has(field) { crossed.push(field) }
    }
  }

  expect crossed == [:javelin, :high_jump]
}

test "a lap goes anticlockwise from the end of the home straight" {
  expect (track_point(0, 0.0) - point(700.0, 476.5)).length() < 0.01
  expect track_point(0, 0.1).x > 800.0
  expect (track_point(1, 0.5) - point(300.0, 90.5)).length() < 0.01
  expect (track_point(0, 1.9999) - point(700.0, 476.5)).length() < 1.0
}

test "every seat and every post is safe" {
  events = Field.all.map(field => Event.field(field)) + Race.all.map(race => Event.race(race))
  for event in events {
    for line in 0..largest_field { expect areas_at(seat(event, line)) == [] }
  }

  for field in Field.all { expect areas_at(post(field)) == [] }
}

// Points all over a run-up, and all the ground where its attempt could come down.
fn ground_in_use(site: Layout) -> List<Point> {
  var places = List<Point>()
  for step in 0..=20 {
    share = F64(step) / 20.0
    for across in [-1.0, -0.5, 0.0, 0.5, 1.0] {
      aside = site.forward().perpendicular() * (site.half_width * across)
      places.push(site.start.mix(site.line, share) + aside)
      landing = site.beyond(site.reach * share, site.spread * across)
      places.push(if site.spread == 0.0 { landing + aside } else { landing })
    }
  }

  places
}

test "anyone on a run-up or in a sector is in danger, even by an arm's length" {
  field = each(Field.hammer, Field.javelin, Field.high_jump, Field.long_jump)
  for place in ground_in_use(layout(field)) {
    for degrees in 0..360 by 30 {
      expect is_in_danger_area(field, place + heading(F64(degrees)) * 6.0)
    }
  }
}

test "nobody who's well clear of a run-up and its sector is in danger" {
  field = each(Field.hammer, Field.javelin, Field.high_jump, Field.long_jump)
  in_use = ground_in_use(layout(field))
  for x in 0..1000 by 10 {
    for y in 0..580 by 10 {
      place = point(F64(x), F64(y))
      if is_in_danger_area(field, place) { expect in_use.any(it => (it - place).length() < 35.0) }
    }
  }
}
