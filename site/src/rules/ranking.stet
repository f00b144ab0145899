// Who beats whom. The best valid mark wins, and a tie is settled by the next best.

// The valid marks of a series, from the best down. A series has none for a foul. More is always
// better here, so a time comes in as its negative.
pub fn best_first(series: [Int?]) -> List<Int> {
  claim is_permutation(result, series.filter_map(mark => mark))
  claim every i in 1..result.size { result[i - 1] >= result[i] }
  claim result == descending(series.filter_map(mark => mark))

  var marks = series.filter_map(mark => mark)
  marks.sort_with((a, b) => a > b)
  marks
}

// The marks from the best down, sorted in the plainest way.
pub spec fn descending(marks: [Int]) -> [Int] {
  claim is_permutation(result, marks)
  claim every i in 1..result.size { result[i - 1] >= result[i] }

  last = marks.last() else return []
  slotted_in(last, descending(marks[..marks.size - 1]))
}

spec fn slotted_in(mark: Int, marks: [Int]) -> [Int] {
  require every i in 1..marks.size { marks[i - 1] >= marks[i] }
  claim is_permutation(result, marks + [mark])
  claim result.size == marks.size + 1
  claim every i in 1..result.size { result[i - 1] >= result[i] }
  claim result[marks.size] == min(mark, marks.last() else mark)

  worst = marks.last() else return [mark]
  if worst >= mark { marks + [mark] } else { slotted_in(mark, marks[..marks.size - 1]) + [worst] }
}

// Whether one athlete's marks beat another's, given each from the best down. At the first place
// where they differ, the better mark wins, and any mark is better than having none left.
pub fn beats(marks: [Int], rival: [Int]) -> Bool {
  claim result == is_ahead(marks, rival)

  for i, mark in marks {
    // So far they're tied.
    invariant i <= rival.size and marks[..i] == rival[..i]

    if i == rival.size or mark > rival[i] {
      prove pulls_ahead_at(i, marks, rival)
      return true
    }

    if mark < rival[i] { return false }
  }

  false
}

pub spec fn is_ahead(marks: [Int], rival: [Int]) -> Bool {
  any i in 0..marks.size { pulls_ahead_at(i, marks, rival) }
}

spec fn pulls_ahead_at(i: Int, marks: [Int], rival: [Int]) -> Bool {
  0 <= i < marks.size
    and i <= rival.size
    and (every j in 0..i { marks[j] == rival[j] })
    and (i == rival.size or marks[i] > rival[i])
}

// Each athlete's place, given everyone's marks from the best down. Athletes whom nothing separates
// share a place, and one without a valid mark has none.
pub fn places(everyone: [List<Int>]) -> List<Int?> {
  claim result.size == everyone.size
  claim every i, marks in everyone {
    if marks.is_empty() {
      result[i] is none
    } else {
      result[i] == some(1 + everyone.count(rival => beats(rival, marks)))
    }
  }

  everyone.map(marks => place_of(marks, everyone))
}

fn place_of(marks: [Int], everyone: [List<Int>]) -> Int? {
  if marks.is_empty() { return none }
  1 + everyone.count(rival => beats(rival, marks))
}

// However good someone's other marks are, they never make up for a worse best.
pub proof fn a_better_best_always_wins(marks: [Int], rival: [Int]) {
  require not marks.is_empty() and (rival.is_empty() or marks[0] > rival[0])
  claim beats(marks, rival) and not beats(rival, marks)
}
