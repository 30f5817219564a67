import ./samples { numbered, on_any_earlier }

fn counts(references: [List<Int>], method: Method) -> Text {
  Counted(ClaimSet(numbered(references)), method).counts.map(count => count.decimal()).join(" ")
}

test "each method counts alternatives in its own way" {
  references: List<List<Int>> = [[], [1], [1, 2], [3], [1, 3, 4], [5], []]
  expect counts(references, :each_once) == "1 1 1 1 1 1 1"
  expect counts(references, :direct_references) == "1 1 2 2 3 3 1"
  expect counts(references, :every_path) == "1 1 2 2 5 5 1"
}

test "a tally has the sum of the counts, and how many claims there are of each kind" {
  claims = ClaimSet(numbered([[], [1], [1, 2], [3], []]))
  expect Counted(claims, :direct_references).tally()
    == Tally { claims: 5, chargeable: Nat.from_u64(7), independent: 2, with_alternatives: 1 }
}

test "a count stays exact when it outgrows an Int" {
  claims = ClaimSet(on_any_earlier(201))
  expect Counted(claims, :every_path).tally().chargeable == Nat.from_u64(2).pow(200)
}
