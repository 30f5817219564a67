import ./samples { numbered }

// Writes each outcome as in "3 reworded 3[1]", which ends with the claim as it would be filed.
pub fn describe(outcomes: [Outcome]) -> Text {
  outcomes
    .map(outcome => match outcome.becomes {
      some(filed) => "{outcome.number} {outcome.change.name} {filed.number}{filed.refers_to}"
      none => "{outcome.number} {outcome.change.name}"
    })
    .join("; ")
}

pub fn with_gap() -> List<Claim> {
  [Claim { number: 2 }, Claim { number: 3, refers_to: [2] }, Claim { number: 5, refers_to: [3] }]
}

test "a cancelled claim is struck from the others' alternatives, however often it's named" {
  expect describe(revise(numbered([[], [1], [2, 1, 2], [3]]), [2, 2], []))
    == "1 kept 1[]; 2 cancelled; 3 reworded 3[1]; 4 kept 4[3]"
}

test "a claim that loses all its references falls, and is struck in turn" {
  expect describe(revise(numbered([[], [], [2], [2, 3], [1, 4]]), [2], []))
    == "1 kept 1[]; 2 cancelled; 3 fallen; 4 fallen; 5 reworded 5[1]"
}

test "a claim that's cancelled is shown so, even if it would have fallen" {
  expect describe(revise(with_gap(), [3, 2], [])) == "2 cancelled; 3 cancelled; 5 fallen"
}

test "a claim that's replaced doesn't fall, and so holds up its dependents" {
  expect describe(revise(with_gap(), [2], [Claim { number: 3 }]))
    == "2 cancelled; 3 reworded 3[]; 5 kept 5[3]"
}

test "a replacement is reworded only if it refers to a different set of claims" {
  claims = numbered([[], [1], [1, 2]])
  expect revise(claims, [], [Claim { number: 3, refers_to: [2, 1, 2] }])[2].change == :kept
  expect revise(claims, [], [Claim { number: 3, refers_to: [2, 2] }])[2].change == :reworded
  expect revise(claims, [], [Claim { number: 2 }])[1].change == :reworded
}

test "new claims follow the old ones, and may take any number if there were none" {
  expect describe(
    revise(with_gap(), [5], [Claim { number: 6 }, Claim { number: 9, refers_to: [6] }])
  ) == "2 kept 2[]; 3 kept 3[2]; 5 cancelled; 6 new 6[]; 9 new 9[6]"
  expect describe(revise([], [], [Claim { number: 1 }])) == "1 new 1[]"
}

test "a claim that the application lacks can't be cancelled, even if it's new" {
  missing = each(1, 4, 6, 0, Int.min_value(), Int.max_value())
  expect revise(with_gap(), [2, missing], [Claim { number: 6 }]) fails Conflict.cancels_missing(_)
}

test "a claim can't be both cancelled and replaced" {
  expect revise(with_gap(), [2, 3], [Claim { number: 3 }]) fails Conflict.cancels_given(3)
}

test "a new claim can't take a number in a gap, even once the claims above it have gone" {
  expect revise(with_gap(), [], [Claim { number: 1 }]) fails Conflict.reuses_number(1)
  expect revise(with_gap(), [5], [Claim { number: 4 }]) fails Conflict.reuses_number(4)
}

test "the claims that are given have to be in rising order" {
  expect revise(
    with_gap(),
    [],
    [Claim { number: each(3, 5, 7) }, Claim { number: 3 }],
  ) fails Refusal { number: 3, fault: :out_of_order }
}
