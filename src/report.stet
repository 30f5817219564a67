// The tables that the command prints.
import unicode
import ./amendments { Amended }
import ./claims { Claim, ClaimNumber }
import ./fees { Quote }
import ./revisions { Outcome }
import ./savings { saving }

pub fn bill_report(quote: Quote) -> Text {
  bill = quote.bill
  counts: List<List<Text>> = [
    ["Claims", quote.counted.claims.size().with_commas()],
    ["Independent claims", quote.tally.independent.with_commas()],
    ["Claims with alternatives", quote.tally.with_alternatives.with_commas()],
    ["Chargeable claims", quote.tally.chargeable.decimal().with_commas()],
    ["Pages", quote.application.pages.total(quote.tally.claims).with_commas()],
  ]

  amounts: List<List<Text>> = [
    ["Filing fee", "{bill.filing}"],
    ["Excess claims", "{bill.excess_claims}"],
    ["Excess independent claims", "{bill.excess_independent}"],
    ["Alternatives fee", "{bill.alternatives}"],
    ["Size fee", "{bill.size}"],
    ["Late fee", "{bill.late}"],
    ["Less discount ({bill.discount_rate.text().without_trailing_zeros()}%)", "{bill.discount}"],
    ["Total", "{bill.total}"],
  ]

  blank_line: List<List<Text>> = [[]]
  unicode.format_table(counts + blank_line + amounts, [:left, :right])
}

pub fn savings_report(quote: Quote) -> Text {
  var rows: List<List<Text>> = [["Claim", "Counts as", "Saves", "By dropping"]]
  for at, number in quote.counted.claims.numbers {
    found = saving(quote, number) else panic("it's one of the quote's own claims")
    count = quote.counted.counts[at].decimal().with_commas()
    rows.push(["{number}", count, "{found.amount}", number_ranges(found.dropped)])
  }

  unicode.format_table(rows, [:right, :right, :right, :left])
}

// What becomes of each claim, and then what that costs or saves.
pub fn amendment_report(amended: Amended) -> Text {
  outcomes_table(amended.outcomes) + "\n" + difference_table(amended)
}

fn outcomes_table(outcomes: [Outcome]) -> Text {
  var rows: List<List<Text>> = [["Claim", "Becomes", "Change", "Refers to"]]
  for outcome in outcomes {
    rows.push(match outcome.becomes {
      some(filed) => ["{outcome.number}", "{filed.number}", outcome.change.name, references(filed)]
      none => ["{outcome.number}", "-", outcome.change.name, "-"]
    })
  }

  unicode.format_table(rows, [:right, :right, :left, :left])
}

// A claim's references may be written in any order, and with repeats.
fn references(filed: Claim) -> Text {
  if filed.refers_to.is_empty() { return "-" }
  var numbers =
    filed.refers_to.map(target => ClaimNumber.of(target) else panic("the claim is sound"))
  numbers.sort()
  numbers.dedup()
  number_ranges(numbers)
}

fn difference_table(amended: Amended) -> Text {
  difference: List<Text> = match amended.difference {
    :costs_more(amount) => ["Costs more", "{amount}"]
    :saves(amount) => ["Saves", "{amount}"]
    :due_now(amount) => ["Due now", "{amount}"]
  }

  unicode.format_table([["Total before", "{amended.total_before}"], difference], [:left, :right])
}

// Writes rising numbers with each unbroken run as a range, as in "1-3, 7".
fn number_ranges(numbers: [ClaimNumber]) -> Text {
  var ranges = List<Text>(), start = 0
  for at, number in numbers {
    if at + 1 < numbers.size and numbers[at + 1] - 1 == number { continue }
    ranges.push(if start == at { "{number}" } else { "{numbers[start]}-{number}" })
    start = at + 1
  }

  ranges.join(", ")
}

expect number_ranges([4]) == "4"
expect number_ranges([1, 2, 3, 7, 9, 10]) == "1-3, 7, 9-10"
