import ../samples { draft_lamp, numbered, on_any_earlier, sample_office }

// The proof is about calls that return, so this runs some, on more claims than the model draws.
test "an estimate gets the bill of a written count when the counts outgrow an Int" {
  office = Office { ..sample_office(), method: each(:each_once, :direct_references, :every_path) }
  (size, by_hand) = each((0, 0), (156, 52), (157, 53))
  draft = Application {
    ..draft_lamp(),
    claims: on_any_earlier(size),
    applicants: [:micro],
    is_late: true,
  }

  expect is_same_as_written(office, draft, by_hand)
}

test "an estimate doesn't save a draft from being refused" {
  draft = Application { ..draft_lamp(), claims: numbered([[], [2]]) }
  expect is_same_as_written(sample_office(), draft, 1)
}
