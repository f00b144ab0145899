fn review_with(minutes_late: Int, withdrawals: Int) -> Review {
  Review { entries: 13, best_efforts: 5, withdrawals, minutes_late }
}

test "the sheet says how the finish compared with the timetable" {
  expect punctuality(review_with(7, 0)) == "7 min late"
  expect punctuality(review_with(0, 0)) == "on the dot"
  expect punctuality(review_with(-2, 0)) == "2 min early"
  expect punctuality(review_with(-2, 1)) == "with attempts untaken"
}
