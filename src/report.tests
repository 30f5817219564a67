import ./amendments { Amendment, amend }
import ./claims { Claim }
import ./discounts { Discounts }
import ./fees { Application, Office, Pages, quote }
import ./samples { lamp, on_any_earlier, sample_office }

// No two lines of this bill have the same number, so none can be printed in another's place.
const distinct_bill = """
  Claims                             7
  Independent claims                 3
  Claims with alternatives           1
  Chargeable claims                  9
  Pages                          1,234

  Filing fee                    300.00
  Excess claims                 400.00
  Excess independent claims     500.00
  Alternatives fee              800.00
  Size fee                    9,200.00
  Late fee                    1,270.00
  Less discount (12.5%)       1,558.75
  Total                      10,911.25

  """

test "each line of the bill has its own amount" {
  office = Office { ..sample_office(), discounts: Discounts { small: 12.5, micro: 80 } }
  application = Application {
    ..lamp(),
    pages: Pages { description: 1000, claims: 200, abstract: 30, drawings: 4 },
    applicants: [:small],
    is_late: true,
  }

  expect bill_report(quote(office, application)) == distinct_bill
}

const savings_with_gaps = """
  Claim  Counts as     Saves  By dropping
      2          1  1,700.00  2-3, 7, 10
      3          1  1,200.00  3, 7, 10
      5          1    700.00  5-6
      6          1    100.00  6
      7          2  1,200.00  7, 10
     10          2    200.00  10
     11          1    600.00  11

  """

test "the savings name claims by their numbers, and no range crosses a gap" {
  claims: List<Claim> = [
    Claim { number: 2 },
    Claim { number: 3, refers_to: [2] },
    Claim { number: 5 },
    Claim { number: 6, refers_to: [5] },
    Claim { number: 7, refers_to: [2, 3] },
    Claim { number: 10, refers_to: [7] },
    Claim { number: 11 },
  ]

  expect savings_report(quote(sample_office(), Application { ..lamp(), claims }))
    == savings_with_gaps
}

test "with no claims, the savings have only their heading" {
  expect savings_report(quote(sample_office(), Application { ..lamp(), claims: [] }))
    == "Claim  Counts as  Saves  By dropping\n"
}

test "large counts are printed with commas" {
  office = Office { method: :every_path, filing: 0 }
  quoted = quote(office, Application { ..lamp(), claims: on_any_earlier(12) })
  expect bill_report(quoted).lines()[3] == "Chargeable claims          2,048"
  expect savings_report(quoted).lines()[12] == "   12      1,024   0.00  12"
}

const counts_with_gaps = """
  Claims                            3,000
  Independent claims                2,000
  Claims with alternatives          1,000
  Chargeable claims                 4,000

  """

test "the bill counts the claims that are there, and not the gaps between their numbers" {
  claims = List.filled_by(3000, at => Claim {
    number: 2 * at + 2,
    refers_to: if at < 2000 { [] } else { [2, 4] },
  })

  report = bill_report(quote(sample_office(), Application { ..lamp(), claims }))
  expect report[..counts_with_gaps.size] == counts_with_gaps
}

test "the ranges stand for just the numbers that they were given" (is_listed: List<Bool>) {
  var numbers = List<ClaimNumber>()
  for at, listed in is_listed {
    if listed { numbers.push(at + 1) }
  }

  var read_back = List<ClaimNumber>()
  text = number_ranges(numbers)
  if not text.is_empty() {
    for range in text.split_text(", ") {
      (before, after) = range.cut('-')
      first = before.to_int() else panic("a range begins with a number")
      last = (after else before).to_int() else panic("a range ends with a number")
      expect (after is none) == (first == last)
      expect read_back.last() != first - 1  // Or it should have joined the range before it.
      for number in first..=last { read_back.push(number) }
    }
  }

  expect read_back == numbers
}

const replaced_lamp = """
  Claim  Becomes  Change     Refers to
      1        1  kept       -
      2        -  cancelled  -
      3        2  reworded   1
      4        3  kept       2
      5        4  kept       -
      6        5  reworded   -
      7        6  kept       -
   1000        7  new        1, 3-4, 6

  Total before  2,400.00
  Costs more      600.00

  """

test "an amendment's references are listed in order, once each, in final numbers" {
  amendment = Amendment {
    cancel: [2],
    claims: [Claim { number: 6 }, Claim { number: 1000, refers_to: [7, 4, 1, 5, 4] }],
    renumber: true,
  }

  expect amendment_report(amend(quote(sample_office(), lamp()), amendment)) == replaced_lamp
}

test "with no claims, an amendment's table has only its heading" {
  original = quote(sample_office(), Application { ..lamp(), claims: [] })
  expect amendment_report(amend(original, Amendment { is_paid: true }))
    == "Claim  Becomes  Change  Refers to\n\nTotal before  700.00\nDue now         0.00\n"
}
