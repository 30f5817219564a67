const offered = Discounts { small: 60, micro: 80 }

test "one large applicant costs everyone the discount" {
  expect offered.rate_for([:large]) == 0
  expect offered.rate_for([:small, :micro, :large]) == 0
  expect offered.rate_for([:large, :small]) == 0
}

test "joint applicants get the best discount that they all qualify for" {
  expect offered.rate_for([:small, :small]) == 60
  expect offered.rate_for([:micro, :small]) == 60
  expect offered.rate_for([:micro, :micro]) == 80
}

test "micro applicants get the small discount if the office has no better one" {
  expect Discounts { small: 50 }.rate_for([:micro]) == 50
}
