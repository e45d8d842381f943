import ./dealing { deal }

test "a case with the wrong culprit, or too few questions, isn't solvable" {
  mystery = deal(1, :normal, 2_000)
  (crime, needed) = (mystery.crime, mystery.solve().remarks.size - 1)
  other = if crime.culprit is :cook { Suspect.maid } else { :cook }
  expect Mystery { ..mystery, questions: needed }.is_solvable()
  expect not Mystery { ..mystery, questions: needed - 1 }.is_solvable()
  expect not Mystery { ..mystery, crime: Crime { ..crime, culprit: other } }.is_solvable()
  expect not Mystery { ..mystery, crime: Crime { ..crime, act: crime.murder } }.is_solvable()
}
