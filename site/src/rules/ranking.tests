fn places_of(everyone: [List<Int?>]) -> List<Int?> {
  places(everyone.map(series => best_first(series)))
}

test "the best mark wins, whichever round it came in" {
  expect places_of([[600, 610, 620], [630, none, 500], [none, none, 625]]) == [3, 1, 2]
}

test "a tie is settled by the next best mark, and then by the one after" {
  expect places_of([[190, 180, 181], [182, 190, 170]]) == [2, 1]
  expect places_of([[190, 180, 171], [170, 190, 180]]) == [1, 2]
}

test "any second mark beats having none" { expect places_of([[190, none], [100, 190]]) == [2, 1] }

test "athletes whom nothing separates share a place, and the next place is skipped" {
  expect places_of([[180, 190], [150], [190, none, 180]]) == [1, 3, 1]
}

test "an athlete with no valid mark has no place" {
  expect places_of([[none, none], [], [1]]) == [none, none, 1]
  expect places_of([]) == []
}

type Small = Int where 1 <= it <= 3

// With three marks from 1 to 3, sorting a series and reading it as digits gives its standing.
fn as_digits(series: [Small?; 3]) -> Int {
  digits = series.map(mark => Int(mark else 0)).sorted()
  digits[2] * 100 + digits[1] * 10 + digits[0]
}

test "places match a plain model" (everyone: List<[Small?; 3]>) {
  found = places_of(everyone.map(series => series.map(mark => mark.map(it => Int(it)))))
  for i, series in everyone {
    ahead = everyone.count(rival => as_digits(rival) > as_digits(series))
    expect found[i] == if as_digits(series) == 0 { none } else { some(ahead + 1) }
  }
}
