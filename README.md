# Patent Claim Fee Counter

A Stet library that works out patent filing fees from the way an application's claims refer to one
another, its pages and its applicants. It also shows what dropping each claim and its dependents
would save, and prices an amendment. A small command drives it.

## The command

    stet build
    tmp/main --savings examples/office.json examples/lamp.json

This prints the counts and the bill, and `--savings` adds a row for each claim:

    Claim  Counts as   Saves  By dropping
        1          1  748.00  1-4
        2          1  528.00  2-4
        3          2  528.00  3-4
        ...

It exits with 1 if a claim or an amendment is refused, 2 if an argument or a file is wrong, and 3 if
the bill couldn't be written in full. If a pipe's reader goes away, it exits with 141, as other
commands do. If the text of `--help` can't be written, it exits with 101.

The savings take time that grows with the number of claims times the number of claims and references.
For 20,000 claims that's about 5 seconds, or 20 if each has 100 alternatives. The table is built in
memory, and can be far larger than the application: a chain of 20,000 claims with a gap after each
number prints 1.3 GB, and needs twice that.

**In every file, numbers are written without quotes,** whatever their size. A price or a percentage
has at most two digits after its point, even if they're zeros. So `1500`, `1.5` and `1.50` are good,
but `"1500"` and `1.500` are malformed, and the message names the field.

**An application** ([example](examples/lamp.json)) has these fields, and `is_late` is optional.

| Field | Meaning |
|-|-|
| `claims` | Each has a `number`, and `refers_to` unless it stands alone. Several numbers there are alternatives. |
| `pages` | Any of `description`, `claims`, `abstract` and `drawings`. They're added up. `claims_per_page` may stand in for `claims`. |
| `applicants` | `large`, `small` or `micro`, for each joint applicant. |
| `is_late` | Whether the late fee is due. |

Until the claims are typeset, `pages` can say how many of them fit on a page, as in
`{"description": 30, "claims_per_page": 3}`. Their pages are then the number of claims divided by
that, rounded up, so 7 claims take 3 pages, 6 take 2 and none take none. Each claim counts once here,
whatever it counts as under the office's method, and a gap in the numbers takes no room.
`claims_per_page` is a whole number of at least 1, and giving it along with `claims` is an error.

**This is only an estimate.** The office charges for the real pages, and long claims take more of them,
so write `claims` in once you have the typeset count. The estimate follows the claims: a saving
includes any size fee that goes with the dropped claims' pages, and an amendment is priced for the
pages of the claims that it leaves. A count that's written in stays as it is.

**An office** ([example](examples/office.json), with made-up prices) needs only the first two, and `late`
if the application is late.

| Field | Meaning |
|-|-|
| `method` | How claims are counted, from the next table. |
| `filing` | The basic fee. |
| `excess_claims`, `excess_independent`, `size` | Tiers, for chargeable claims, independent claims and pages. A tier charges `price` for each item after the first `above`, up to the next tier. With `per`, that's for each block of so many, or part of one. |
| `alternatives` | Charged once, if any claim has alternatives. |
| `late` | A `flat` amount, plus a `percent` of the other fees. An office that charges nothing writes `{}`, or zeros. |
| `discounts` | The percentage off for `small` and for `micro` applicants. |

| Method | A claim with alternatives counts as | One that builds on a single claim counts as |
|-|-|-|
| `each_once` | 1 | 1 |
| `direct_references` | the number of claims that it names | that claim does |
| `every_path` | the sum of their counts | that claim does |

An independent claim always counts as 1. Counts and fees have no upper limit.

**Take care.** The command gives no warning of these:

- The discount comes off every fee, even the late one. If your office discounts only some of its
  fees, the bill will be too low.
- Pages that are left out of an application count as 0, so forgetting `drawings` can lose a size fee.
- Alternatives that rest on alternatives aren't refused, though some offices object to them. Under
  `direct_references` they can even lower the bill: if claim 4 counts as 3, a claim on "claim 4"
  counts as 3, but one on "claim 3 or 4" as 2.

## Amendments

    tmp/main --amend examples/amendment.json examples/office.json examples/lamp.json

This prints the counts and the bill for the amended application, and then what changed:

    Claim  Becomes  Change     Refers to
        ...
        5        -  cancelled  -
        6        6  reworded   -
        7        7  kept       -
        8        8  new        -
       10       10  new        6-8

    Total before  1,116.00
    Costs more      528.00

If the total didn't rise, the last line is `Saves`. `Becomes` and `Refers to` are in final numbers,
and so is the table that `--savings` adds for the amended application. Giving `--amend` more than once
is a wrong argument, even with the same file, so put all of your changes in one amendment.

Every field of **an amendment** ([example](examples/amendment.json)) is optional. Its claim numbers,
and those in a refusal, are the ones before any renumbering.

| Field | Meaning |
|-|-|
| `cancel` | The claims to cancel. A repeat counts once. |
| `claims` | As in an application, in rising order. Each replaces the claim with its number, or else is new. |
| `pages` | New counts for the kinds that it names. The others stay. `claims` or `claims_per_page` replaces whichever of the two the application had. |
| `renumber` | If true, the claims left become 1, 2, 3 and so on, and their references follow. |
| `is_paid` | Whether the application's bill has been paid. |

**A claim that replaces one with references has to give `refers_to`,** even if only its words change,
or the amendment is malformed. `"refers_to": []` makes it independent. A new claim, or one that
replaces an independent claim, may leave the field out.

A claim that goes is struck from the references of every claim that `claims` doesn't give. One that
loses all its references has `fallen`, and goes too. An old claim that stays is `reworded` if it now
refers to a different set of claims, and otherwise `kept`. This isn't how `--savings` drops claims:
there a claim goes when any one of its alternatives does. Under `direct_references`, striking an
alternative can raise the bill, if the one that's left counts as more.

An amendment is refused if the application is, or if it:

- cancels a claim that the application lacks, or that `claims` also gives;
- adds a claim whose number isn't above all of the application's;
- gives claims that would be refused in the amended application. A claim that goes is missing there.

The refusal names the file at fault, as in `lamp.json: claim 6 refers to itself`. That's the
application if it would be refused by itself, and otherwise the amendment.

Offices refund nothing, so with `is_paid` the last line is `Due now`. That's the sum of the rises in
the excess claims, excess independent claims, alternatives and size fees, less the discount on that
sum. A fall in one fee offsets nothing, and no late fee is added. `--savings` still shows how far the
amended bill would fall, which isn't a refund, or a fall in what's due.

Amending a million claims takes about a second and 600 MB.

## The library

From a file in src/:

```stet
import ./amendments { Amendment }
import ./claims { Claim }
import ./fees { Application, Office, Pages }
import ./savings
import ./scales { Tier }

fn main() {
  office = Office { method: :every_path, filing: 300, excess_claims: [Tier { above: 2, price: 100 }] }
  application = Application {
    claims: [
      Claim { number: 1 },
      Claim { number: 2, refers_to: [1] },
      Claim { number: 3, refers_to: [1, 2] },
    ],
    pages: Pages { description: 12 },
    applicants: [:large],
  }

  quote = fees.quote(office, application)  // This fails with a Refusal if a claim is at fault.
  Console.print("{quote.bill.total}")      // 500.00
  if savings.saving(quote, 2) is some(saving) {
    Console.print("{saving.dropped} saves {saving.amount}")  // [2, 3] saves 200.00
  }

  // This fails with a Refusal, or with a Conflict if a cancellation or a new number doesn't fit.
  amended = amendments.amend(quote, Amendment { cancel: [2], renumber: true })
  Console.print("{amended.quote.bill.total}")  // 300.00
  for outcome in amended.outcomes {
    Console.print("{outcome.number} {outcome.change.name}")  // 1 kept, 2 cancelled, 3 reworded
  }

  if amended.difference is :saves(amount) { Console.print("{amount}") }  // 200.00
}
```

`Pages` and `PageChanges` take `claims_per_page` too, as in `Pages { description: 12, claims_per_page: 3 }`.
`pages.total(quote.tally.claims)` gives the number of pages in all.

The rules on quotes, decimals and leaving out `late` or `refers_to` are for the command's files. The
library takes a missing `late` as no fee, and a missing `refers_to` as an independent claim.

To use it in another project, run `stet add DIR/src firm/fees` there, where DIR is this folder and
`firm` is any scope that you like. The imports are then `firm/fees`, `firm/fees/claims`,
`firm/fees/savings`, `firm/fees/scales` and `firm/fees/amendments`. `Outcome` and `Conflict` are in
`firm/fees/revisions`.

## What's proved

These rules hold for any office and any number of claims. The proofs cover the working out.
**Reading your files, wording the messages and putting each number in its place in the tables are only
tested.** The proofs also rely on Stet's own libraries, and don't rule out a run that's cut short, as
by a lack of memory or a closed pipe.

**Claims**

- An application gets a quote exactly when its claims' numbers rise, and each claim refers only to
  earlier claims that are there.
- A refusal names the first number that's out of order, or if there's none, the first bad reference,
  with its claim and the true reason.
- Each claim's count is exactly what the table of methods gives, and at least 1. Without alternatives,
  there are just as many chargeable claims as claims.

**The bill**

- Each fee follows the office's prices. There's a late fee only if the application is late.
- Claims and pages within the allowance are free. Above it, one more adds its own tier's price if it
  begins a block, and otherwise nothing.
- With `claims_per_page`, the claims get the fewest pages that hold them all at that many to a page.
  The total of pages and each line of the bill are just what writing that count in would give
  (src/proof_only/estimates.stet).
- The applicants get the best discount that all of them qualify for, and no other.
- The total is the fees less the discount, which is never more than the fees. The late percentage and
  the discount are each rounded to the nearest cent.
- An amount is written exactly, with commas and two decimal places.

**Savings**

- A saving lists just the claim and its dependents, each once and in order. A dependent is any claim
  that refers to a dropped one, even if it has other alternatives.
- If you drop all of those and change nothing else, the application is still accepted. Its total falls
  by just the saving, and never rises, with or without `claims_per_page` (src/proof_only/refiling.stet).

**Amendments**

- An amendment is refused exactly when one of the reasons under [Amendments](#amendments) holds, and
  the refusal gives a true one. Striking references never leaves a claim that would be refused.
- A claim that you neither cancel nor replace goes just when it had references and all of them have
  gone. Otherwise it keeps just the references that are left.
- Every claim, old or new, is listed once, in order, and is rightly marked as `cancelled`, `fallen`,
  `new`, `reworded` or `kept`.
- If you file the claims that are listed as staying, with the amended pages and the same applicants
  and lateness, they're accepted, and get just the amended bill (src/proof_only/amended_filing.stet).
- An amendment changes just the kinds of page that it names, and its `claims` or `claims_per_page`
  replaces whichever the application had.
- Renumbering gives 1, 2, 3 and so on, and each reference is still to the same claim. It never changes
  a count, an amount or whether the amendment is refused.
- What an amendment costs or saves is the difference between the two totals.
- `Due now` is the sum of the rises in the excess claims, excess independent claims, alternatives and
  size fees, less the discount on that sum. It's never more than the amended total. The rises are from
  the bill for the office and application that you give, which is taken to be what you paid. So if you
  paid for a typeset count of pages, give that count in the application, and not `claims_per_page`.

**The command**

- It prices just the office, the application and the amendment that it read. With `--amend`, the bill
  and the savings are for the amended application.
- It prints no bill if it can't read a file, or if the application or the amendment is refused.
- It neither prices nor refuses a late application if the office's file was found to leave out `late`,
  or an amendment if a claim that replaces one with references was found to leave out `refers_to`.
  Finding which fields a file leaves out is only tested.
- With `--amend`, a refusal blames the application if that would be refused by itself, and otherwise
  the amendment. Without it, a refusal blames no file. Printing the file's name is only tested.
- Once its arguments are accepted, it exits with 1 for a refusal, 2 for a file that's unreadable or
  malformed, and 3 if writing the output fails. It exits with 0 only if the writing succeeds.
- No input can make this project's code reach outside a list.

## What's only tested

- Reading the JSON: its defaults, the fields that it needs, and that an unknown one is an error.
- That a number in quotes, or with a third digit after its point, is malformed and its field is named.
  Each number of generated offices, applications and amendments is tried in several bad forms.
- That a second `--amend` is a wrong argument.
- The tables: that they're all printed in full, which number goes on which line, the counts' digits,
  and the ranges of dropped claims and of references.
- The messages, the exit codes for a wrong argument and a closed pipe, and that a failed write is
  noticed.
- That the formulas in the claims mean what this page says. A plain model, which walks every path and
  prices each item by itself, checks the totals, savings and amendments of generated applications of
  up to nine claims.

## What's checked at run time

- The ranges of prices, percentages, pages, `claims_per_page` and claim numbers, the order of tiers,
  that there's an applicant, and that `pages` doesn't give both `claims` and `claims_per_page`. The
  command checks these as it reads the files. A caller of the library that builds such a value wrongly
  panics, and doesn't get a Refusal.
- That a position or a list that's passed to `left_without` or `tally_of` fits the claims. A caller of
  the library that gets this wrong panics.
- Seven things that the code assumes, and would panic on: that two divisors aren't zero, that a
  subtraction doesn't go below zero, that each of a quote's claims has a saving, that the checked
  references of an amended claim can be renumbered, and can be printed as claim numbers, and that
  a string's escapes are valid in a file that has been read.
