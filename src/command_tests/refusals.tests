// Claims and amendments that are refused, which exit with 1.
import server/scenarios
import ../main { failure, run_on }
import ./files {
  example_office, flat_office, lamp, paths_office, refused_lamp, two_claims, with_gaps,
}

test "refused claims exit with 1, and get no bill" with scenarios {
  expect run_on(example_office, lamp.replace("[5]", "[6]"))
    == failure(1, "claim 6 refers to itself")
  expect run_on(example_office, lamp.replace("[5]", "[7]"))
    == failure(1, "claim 6 refers to claim 7, which comes later")
  expect run_on(example_office, lamp.replace("[5]", "[8]"))
    == failure(1, "claim 6 refers to claim 8, which is missing")
  expect run_on(example_office, lamp.replace(`"number": 7`, `"number": 6`))
    == failure(1, "claim 6 is listed twice or out of order")
}

test "a number that's out of order is reported before a bad reference" with scenarios {
  application = `{"claims": [{"number": 1, "refers_to": [1]}, {"number": 5}, {"number": 4}],`
    + ` "pages": {}, "applicants": ["large"]}`
  expect run_on(flat_office, application) == failure(1, "claim 4 is listed twice or out of order")
}

test "a refused amendment exits with 1, and names the claim at fault" with scenarios {
  (amendment, message) = each(
    (
      `{"cancel": [2], "claims": [{"number": 7, "refers_to": [1, 3]}], "renumber": true}`,
      "claim 7 refers to claim 3, which is missing",
    ),
    (
      `{"claims": [{"number": 5, "refers_to": [1]}]}`,
      "claim 5 is new, so its number must be above all of the application's",
    ),
    (`{"cancel": [8]}`, "claim 8 is cancelled, but isn't in the application"),
    (`{"cancel": [0]}`, "claim 0 is cancelled, but isn't in the application"),
    (
      `{"cancel": [9], "claims": [{"number": 9, "refers_to": []}]}`,
      "claim 9 is both cancelled and replaced",
    ),
    (
      `{"claims": [{"number": 4, "refers_to": []}, {"number": 2, "refers_to": []}]}`,
      "claim 2 is listed twice or out of order",
    ),
  )

  expect run_on(paths_office, with_gaps, amendment, flags: each("", "--savings"))
    == failure(1, "amendment: {message}")
}

test "a claim can't be cancelled and also given just as it was" with scenarios {
  amendment = `{"cancel": [2], "claims": [{"number": 2, "refers_to": [1]}]}`
  expect run_on(flat_office, two_claims, amendment)
    == failure(1, "amendment: claim 2 is both cancelled and replaced")
}

test "a refused application is named, and can't be amended even to mend it" with scenarios {
  amendment =
    each(`{"cancel": [6]}`, `{"claims": [{"number": 6, "refers_to": [5]}]}`, `{"cancel": [8]}`)

  expect run_on(example_office, refused_lamp, amendment)
    == failure(1, "application: claim 6 refers to itself")
}
