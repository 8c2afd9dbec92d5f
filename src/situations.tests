test "each situation has the grade of its own walk and limit" (grades: [Grade; 3]) {
  (best, backup, limits) = (10, 20, Limits { all_open: 1, one_closed: 2 })
  cases = [(best, 1), (best, 2), (backup, 2)]
  packed = pack_grades(best, backup, limits, (length, limit) => {
    grades[cases.find((length, Int(limit))) else panic("no situation has this walk and limit")]
  })

  expect Situation.all.map(situation => situation.grade_in(Grades(packed))) == grades
  expect packed < 1 << grades_width
}

test "a point's situation goes by whether the closed exit is its nearest" {
  expect Situation.of(each(-1, 0, 2), none) == :all_open
  expect Situation.of(each(-1, 0, 3), 2) == :other_closed
  expect Situation.of(2, 2) == :nearest_closed
}
