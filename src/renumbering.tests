import ./revisions { describe, revise, with_gap }

test "renumbering closes every gap, and the references follow" {
  given: List<Claim> = [Claim { number: 5, refers_to: [2] }, Claim { number: 9, refers_to: [5, 2] }]
  expect describe(renumbered(revise(with_gap(), [3], given)))
    == "2 kept 1[]; 3 cancelled; 5 reworded 2[1]; 9 new 3[2, 1]"
}

test "a claim whose references are only renumbered is kept" {
  expect describe(renumbered(revise(with_gap(), [], []))) == "2 kept 1[]; 3 kept 2[1]; 5 kept 3[2]"
}
