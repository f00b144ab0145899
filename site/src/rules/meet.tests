// The meet as a whole. Each of its subjects, such as races or choices, has its tests in meet/.
import ./fixtures { draw_3 }

test "a meet that's left alone still ends, and its clock stops" {
  var meet = draw_3(:county, at: 200 * second)
  expect meet.is_over() and meet.now() < 200 * second
}
