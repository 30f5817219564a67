import ./samples { numbered }

test "a claim may stand alone, build on another or refer to several" {
  expect ClaimSet(numbered([[], [1], [1, 2], []])).parents == [[], [0], [0, 1], []]
}

test "a claim that refers to itself, a later claim or a missing one is refused" {
  expect ClaimSet(numbered([[1]])) fails Refusal { number: 1, fault: :refers_to_itself }
  expect ClaimSet(numbered([[], [1, 2]])) fails Refusal { number: 2, fault: :refers_to_itself }
  expect ClaimSet(numbered([[], [3], [1]])) fails Refusal { number: 2, fault: :refers_to_later(3) }

  missing = each(3, 0, -1, Int.max_value(), Int.min_value())
  expect ClaimSet(numbered([[], [1, missing]])) fails Refusal {
    number: 2,
    fault: :refers_to_missing(_),
  }
}

test "numbers may have gaps, but a claim in a gap is missing" {
  first = Claim { number: 2 }
  expect ClaimSet([first, Claim { number: 7, refers_to: [2] }]).parents == [[], [0]]
  expect ClaimSet([first, Claim { number: 7, refers_to: [4] }]) fails Refusal {
    number: 7,
    fault: :refers_to_missing(4),
  }
}

test "a number that's repeated or out of order is refused" {
  expect ClaimSet([Claim { number: each(2, 3) }, Claim { number: 2 }]) fails Refusal {
    number: 2,
    fault: :out_of_order,
  }
}

test "a number that's out of order is reported before an earlier bad reference" {
  claims: List<Claim> = [
    Claim { number: 1, refers_to: [1] },
    Claim { number: 5 },
    Claim { number: 4 },
    Claim { number: 3 },
  ]

  expect ClaimSet(claims) fails Refusal { number: 4, fault: :out_of_order }
}

test "of several claims with bad references, the first is reported" {
  expect ClaimSet(numbered([[], [3], [3]])) fails Refusal { number: 2, fault: :refers_to_later(3) }
  expect ClaimSet(numbered([[], [2], [9]])) fails Refusal { number: 2, fault: :refers_to_itself }
  expect ClaimSet(numbered([[9], [3], []])) fails Refusal {
    number: 1,
    fault: :refers_to_missing(9),
  }
}

test "of a claim's bad references, the one that's written first is reported" {
  expect ClaimSet(numbered([[], [1, 2, 3, 9], []])) fails Refusal { fault: :refers_to_itself, .. }
  expect ClaimSet(numbered([[], [1, 3, 9, 2], []])) fails Refusal { fault: :refers_to_later(3), .. }
  expect ClaimSet(numbered([[], [1, 9, 0, 2], []])) fails Refusal {
    fault: :refers_to_missing(9),
    ..,
  }
}

test "references may come in any order, and a repeated one counts once" {
  expect ClaimSet(numbered([[], [1, 1], [2, 1, 2]])).parents == [[], [0], [0, 1]]
}

test "there may be no claims" { expect ClaimSet([]).size() == 0 }
