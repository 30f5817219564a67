// The tables that the command prints.
import unicode
import ./fees { Quote }

pub fn bill_report(quote: Quote) -> Text {
  bill = quote.bill
  counts: List<List<Text>> = [
    ["Claims", quote.counted.claims.size().with_commas()],
    ["Independent claims", quote.tally.independent.with_commas()],
    ["Claims with alternatives", quote.tally.with_alternatives.with_commas()],
    ["Chargeable claims", quote.tally.chargeable.decimal().with_commas()],
    ["Pages", quote.application.pages.total().with_commas()],
  ]

  amounts: List<List<Text>> = [
    ["Filing fee", "{bill.filing}"],
    ["Excess claims", "{bill.excess_claims}"],
    ["Excess independent claims", "{bill.excess_independent}"],
    ["Alternatives fee", "{bill.alternatives}"],
    ["Size fee", "{bill.size}"],
    ["Late fee", "{bill.late}"],
    ["Less discount ({bill.discount_rate.text().without_trailing_zeros()}%)", "{bill.discount}"],
    ["Total", "{bill.total}"],
  ]

  blank_line: List<List<Text>> = [[]]
  unicode.format_table(counts + blank_line + amounts, [:left, :right])
}
