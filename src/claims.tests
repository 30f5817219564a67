import ./samples { numbered }

test "a claim may stand alone, build on another or refer to several" {
  expect ClaimSet(numbered([[], [1], [1, 2], []])).parents == [[], [0], [0, 1], []]
}

test "a claim that refers to itself, a later claim or a missing one is refused" {
  expect ClaimSet(numbered([[1]])) fails Refusal { number: 1, fault: :refers_to_itself }
  expect ClaimSet(numbered([[], [1, 2]])) fails Refusal { number: 2, fault: :refers_to_itself }
  expect ClaimSet(numbered([[], [3], [1]])) fails Refusal { number: 2, fault: :refers_to_later(3) }

  missing = each(3, 0, -1, Int.max_value(), Int.min_value())
  expect ClaimSet(numbered([[], [1, missing]])) fails Refusal {
    number: 2,
    fault: :refers_to_missing(_),
  }
}

test "numbers may have gaps, but a claim in a gap is missing" {
  first = Claim { number: 2 }
  expect ClaimSet([first, Claim { number: 7, refers_to: [2] }]).parents == [[], [0]]
  expect ClaimSet([first, Claim { number: 7, refers_to: [4] }]) fails Refusal {
    number: 7,
    fault: :refers_to_missing(4),
  }
}

test "a number that's repeated or out of order is refused" {
  expect ClaimSet([Claim { number: each(2, 3) }, Claim { number: 2 }]) fails Refusal {
    number: 2,
    fault: :out_of_order,
  }
}

test "references may come in any order, and a repeated one counts once" {
  expect ClaimSet(numbered([[], [1, 1], [2, 1, 2]])).parents == [[], [0], [0, 1]]
}

test "there may be no claims" { expect ClaimSet([]).size() == 0 }
