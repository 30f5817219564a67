# Patent Claim Fee Counter

This program works out what it costs to file a patent application. An office's fees depend on how
the application's numbered claims refer to one another, on its pages and on who its applicants are.
You describe the office and the application, and get the bill. The program can also show what
dropping each claim would save, and what an amendment would cost. It's a Stet library, with a small
command that drives it.

## Getting a bill

Run these two commands in this folder. They price an application for a lamp, at an office with
made-up prices.

    stet build
    tmp/main examples/office.json examples/lamp.json

The second one prints the counts, and then the bill:

    Claims                            7
    Independent claims                3
    Claims with alternatives          1
    Chargeable claims                 9
    Pages                           101

    Filing fee                   300.00
    Excess claims                400.00
    Excess independent claims    500.00
    Alternatives fee             800.00
    Size fee                     400.00
    Late fee                     390.00
    Less discount (60%)        1,674.00
    Total                      1,116.00

The lamp has 7 claims. Claim 3 refers to "claim 1 or 2", so this office counts it twice, and does the
same with claim 4, which builds on it. That makes 9 chargeable claims, of which the first 5 are free.
The filing is late, and both applicants qualify for the small applicant's discount.

## The two files

Both files are JSON, and a field that the command doesn't know is an error. Numbers are written
without quotes, whatever their size. A price or a percentage has at most two digits after its point,
even if they're zeros. So `1500`, `1.5` and `1.50` are good, but `"1500"` and `1.500` are malformed,
and the message names the field.

### The application

This is [examples/lamp.json](examples/lamp.json). Only `is_late` is optional.

    {
      "claims": [
        {"number": 1},
        {"number": 2, "refers_to": [1]},
        {"number": 3, "refers_to": [1, 2]},
        {"number": 4, "refers_to": [3]},
        {"number": 5},
        {"number": 6, "refers_to": [5]},
        {"number": 7}
      ],
      "pages": {"description": 90, "claims": 3, "abstract": 1, "drawings": 7},
      "applicants": ["small", "micro"],
      "is_late": true
    }

| Field | Meaning |
|-|-|
| `claims` | Each claim has a `number`, and `refers_to` unless it stands alone. Several numbers there are alternatives. |
| `pages` | This gives any of `description`, `claims`, `abstract` and `drawings`, and they're added up. |
| `applicants` | Each joint applicant is `large`, `small` or `micro`. A micro applicant qualifies as small too. |
| `is_late` | This says whether the late fee is due. |

Claim numbers start at 1 or above and have to rise, though they may have gaps. A claim that refers to
itself, to a later claim or to a missing one is refused. A number in a gap is a missing claim.

Until the claims are typeset, `pages` can say how many of them fit on a page, as in
`{"description": 30, "claims_per_page": 3}`. Their pages are then the number of claims divided by
that, rounded up, so 7 claims take 3 pages, 6 take 2 and none take none. Each claim counts once here,
whatever it counts as under the office's method, and a gap in the numbers takes no room.
`claims_per_page` is a whole number of at least 1, and giving it along with `claims` is an error,
even if that is 0.

### The office

This is [examples/office.json](examples/office.json). An office has to give `method` and `filing`,
and also `late` if the application is late.

    {
      "method": "direct_references",
      "filing": 300,
      "excess_claims": [{"above": 5, "price": 100}],
      "excess_independent": [{"above": 2, "price": 500}],
      "alternatives": 800,
      "size": [{"above": 100, "price": 400, "per": 50}],
      "late": {"flat": 150, "percent": 10},
      "discounts": {"small": 60, "micro": 80}
    }

| Field | Meaning |
|-|-|
| `method` | This says how claims are counted, and is one of those in the next table. |
| `filing` | This is the basic fee. |
| `excess_claims`, `excess_independent`, `size` | These list the tiers for chargeable claims, independent claims and pages. A tier charges `price` for each item after the first `above`, up to the next tier. With `per`, the price is for each block of so many, or part of one. |
| `alternatives` | This is charged once, if any claim has alternatives. |
| `late` | The late fee is a `flat` amount, plus a `percent` of the other fees. An office that charges nothing writes `{}`, or zeros. |
| `discounts` | These are the percentages off for `small` and for `micro` applicants. The applicants get the best one that all of them qualify for. |

| Method | A claim with alternatives counts as | One that builds on a single claim counts as |
|-|-|-|
| `each_once` | 1 | 1 |
| `direct_references` | the number of claims that it names | that claim does |
| `every_path` | the sum of their counts | that claim does |

An independent claim always counts as 1. Counts and fees have no upper limit.

## What dropping a claim would save

    tmp/main --savings examples/office.json examples/lamp.json

This prints the same bill, and then a row for each claim:

    Claim  Counts as   Saves  By dropping
        1          1  748.00  1-4
        2          1  528.00  2-4
        3          2  528.00  3-4
        4          2   88.00  4
        5          1  308.00  5-6
        6          1   44.00  6
        7          1  264.00  7

A claim takes its dependents with it. A dependent is any claim that refers to a dropped one, even if
it has other alternatives. Each row is for that one drop alone, so the savings can't be added up.

With `claims_per_page`, a saving includes any size fee that goes with the dropped claims' pages. A
count of pages that's written in stays as it is.

## Amendments

An amendment is a third file, such as [examples/amendment.json](examples/amendment.json):

    {
      "cancel": [5],
      "claims": [
        {"number": 3, "refers_to": [2, 1]},
        {"number": 6, "refers_to": []},
        {"number": 8},
        {"number": 10, "refers_to": [6, 7, 8]}
      ],
      "pages": {"drawings": 57}
    }

Give it to the command with `--amend`:

    tmp/main --amend examples/amendment.json examples/office.json examples/lamp.json

This prints the counts and the bill for the amended application, and then what changed:

    Claims                            8
    Independent claims                4
    Claims with alternatives          2
    Chargeable claims                12
    Pages                           151

    Filing fee                   300.00
    Excess claims                700.00
    Excess independent claims  1,000.00
    Alternatives fee             800.00
    Size fee                     800.00
    Late fee                     510.00
    Less discount (60%)        2,466.00
    Total                      1,644.00

    Claim  Becomes  Change     Refers to
        1        1  kept       -
        2        2  kept       1
        3        3  kept       1-2
        4        4  kept       3
        5        -  cancelled  -
        6        6  reworded   -
        7        7  kept       -
        8        8  new        -
       10       10  new        6-8

    Total before  1,116.00
    Costs more      528.00

If the total didn't rise, the last line is `Saves`. `Becomes` and `Refers to` are in final numbers,
and so is the table that `--savings` adds for the amended application. Giving `--amend` more than once
is a wrong argument, even with the same file, so put all of your changes in one amendment.

An amendment is written by the same rules as the other files, and every field is optional. Its claim
numbers, and those in a refusal, are the ones before any renumbering. It can't change the applicants,
or whether the filing is late.

| Field | Meaning |
|-|-|
| `cancel` | These are the numbers of the claims to cancel. A repeat counts once. |
| `claims` | These are written as in an application, in rising order. Each replaces the claim with its number, or else is new. |
| `pages` | This gives new counts for the kinds that it names, and the others stay. `claims` or `claims_per_page` replaces whichever of the two the application had. An estimate is for the claims of the amended application. |
| `renumber` | If this is true, the claims that are left become 1, 2, 3 and so on, and their references follow. |
| `is_paid` | This says whether the application's bill has been paid. |

**A claim that replaces one with references has to give `refers_to`,** even if only its words change,
or the amendment is malformed. `"refers_to": []` makes it independent. A new claim, or one that
replaces an independent claim, may leave the field out.

A claim that goes is struck from the references of every claim that `claims` doesn't give. One that
loses all its references has `fallen`, and goes too. An old claim that stays is `reworded` if it now
refers to a different set of claims, and otherwise `kept`, even if it's replaced or renumbered. This
isn't how `--savings` drops claims, even in an amended application: there a claim goes when any one
of its alternatives does.

An amendment is refused if the application is, even if it would mend the fault. It's also refused if it:

- cancels a claim that the application lacks, or that `claims` also gives;
- adds a claim whose number isn't above all of the application's;
- gives claims that would be refused in the amended application. A claim that goes is missing there.

The refusal names the file at fault, as in `lamp.json: claim 6 refers to itself`. That's the
application if it would be refused by itself, and otherwise the amendment.

Offices refund nothing, so with `is_paid` the last line is `Due now`. That's the sum of the rises in
the excess claims, excess independent claims, alternatives and size fees, less the discount on that
sum. A fall in one fee offsets nothing, and no late fee is added.

## Exit codes

| Code | Meaning |
|-|-|
| 0 | The output was printed in full. |
| 1 | A claim or an amendment was refused. |
| 2 | An argument is wrong, or a file is unreadable or malformed. |
| 3 | The output couldn't be written in full. |
| 101 | The text of `--help` couldn't be written. |
| 141 | The reader of a pipe went away. |

## Limits

The program gives no warning of any of these.

**What's left out costs nothing.**

- An office's file that leaves out a fee charges none. The only exception is `late`, which the command
  needs for a late application.
- Pages that are left out of an application count as 0, so forgetting `drawings` can lose a size fee.
- If you use the library and read JSON yourself, use `json.decode_strict`. `json.decode` skips a
  misspelled field, so a claim with `refersTo` would be priced as an independent one.

**Your office's rules may differ.**

- The discount comes off every fee, even the late one. If your office discounts only some of its
  fees, the bill will be too low.
- Blocks begin again at each tier. With a tier above 100 pages and another above 110, each at 400.00
  for 50 pages, 120 pages cost 800.00 and not 400.00.
- Alternatives that rest on alternatives aren't refused, though some offices object to them.
- Under `direct_references`, adding an alternative can lower the bill, and striking one can raise it.
  If claim 4 counts as 3, a claim on "claim 4" counts as 3, but one on "claim 3 or 4" counts as 2.
- `claims_per_page` gives only an estimate. The office charges for the real pages, and long claims
  take more of them, so write `claims` in once you have the typeset count.

**It doesn't know what you filed or paid before.**

- Earlier amendments aren't remembered. So if one cancelled the top claim, that number can be used
  again, and claims that were once paid for can be charged again.
- `Due now` takes estimated pages to be the ones that you paid for. If you paid for a typeset count,
  give that count in the application, and not `claims_per_page`.
- With `is_paid`, `--savings` still shows how far the amended bill would fall. That isn't a refund, or
  a fall in what's due.

**Very large inputs take time and memory.** The times here vary with the machine.

- Files are read whole, and there's no limit on their size.
- The bill for a million claims takes under a second. Amending them takes 1 to 2 seconds, or up to
  about 3 if the amendment itself gives a million claims, and needs about 550 MB.
- The time for `--savings` grows with the number of claims times the number of claims and references.
  For 20,000 claims it has been measured at 4 to 45 seconds. It's slowest under `every_path` when
  claims have alternatives, since the counts then have thousands of digits.
- The table of savings is built in memory, and can be far larger than the application. A chain of
  20,000 claims with a gap after each number prints 1.4 GB, and needs twice that.

## The library

This program uses the library from a file in src/:

```stet
import ./amendments { Amendment }
import ./claims { Claim }
import ./fees { Application, Office, Pages }
import ./savings
import ./scales { Tier }

fn main() {
  office = Office { method: :every_path, filing: 300, excess_claims: [Tier { above: 2, price: 100 }] }
  application = Application {
    claims: [
      Claim { number: 1 },
      Claim { number: 2, refers_to: [1] },
      Claim { number: 3, refers_to: [1, 2] },
    ],
    pages: Pages { description: 12 },
    applicants: [:large],
  }

  quote = fees.quote(office, application)  // This fails with a Refusal if a claim is at fault.
  Console.print("{quote.bill.total}")      // 500.00
  if savings.saving(quote, 2) is some(saving) {
    Console.print("{saving.dropped} saves {saving.amount}")  // [2, 3] saves 200.00
  }

  // This fails with a Refusal, or with a Conflict if a cancellation or a new number doesn't fit.
  amended = amendments.amend(quote, Amendment { cancel: [2], renumber: true })
  Console.print("{amended.quote.bill.total}")  // 300.00
  for outcome in amended.outcomes {
    Console.print("{outcome.number} {outcome.change.name}")  // 1 kept, 2 cancelled, 3 reworded
  }

  if amended.difference is :saves(amount) { Console.print("{amount}") }  // 200.00
}
```

`Pages` and `PageChanges` take `claims_per_page` too, as in `Pages { description: 12, claims_per_page: 3 }`.
`pages.total(quote.tally.claims)` gives the number of pages in all.

The rules on quotes, decimals and leaving out `late` or `refers_to` are for the command's files. The
library takes a missing `late` as no fee, and a missing `refers_to` as an independent claim.

To use it in another project, run `stet add DIR/src firm/fees` there, where DIR is this folder and
`firm` is any scope that you like. The imports are then `firm/fees`, `firm/fees/claims`,
`firm/fees/savings`, `firm/fees/scales` and `firm/fees/amendments`. `Outcome` and `Conflict` are in
`firm/fees/revisions`.

## What's proved

These rules hold for any office and any number of claims. The proofs cover the working out.
**Reading your files, wording the messages and putting each number in its place in the tables are only
tested.** The proofs also rely on Stet's own libraries, and don't rule out a run that's cut short, as
by a lack of memory or a closed pipe.

**Claims**

- An application gets a quote exactly when its claims' numbers rise, and each claim refers only to
  earlier claims that are there.
- A refusal names the first number that's out of order, or if there's none, the first bad reference,
  with its claim and the true reason.
- Each claim's count is exactly what the table of methods gives, and at least 1. Without alternatives,
  there are just as many chargeable claims as claims.

**The bill**

- Each fee follows the office's prices. There's a late fee only if the application is late.
- Claims and pages within the allowance are free. Above it, one more adds its own tier's price if it
  begins a block, and otherwise nothing.
- With `claims_per_page`, the claims get the fewest pages that hold them all at that many to a page.
  The total of pages and each line of the bill are just what writing that count in would give.
- The applicants get the best discount that all of them qualify for, and no other.
- The total is the fees less the discount, which is never more than the fees. The late percentage and
  the discount are each rounded to the nearest cent.
- An amount is written exactly, with commas and two decimal places.

**Savings**

- A saving lists just the claim and its dependents, each once and in order. A dependent is any claim
  that refers to a dropped one, even if it has other alternatives.
- If you drop all of those and change nothing else, the application is still accepted. Its total falls
  by just the saving, and never rises, with or without `claims_per_page`.

**Amendments**

- An amendment is refused exactly when one of the reasons under [Amendments](#amendments) holds, and
  the refusal gives a true one. Striking references never leaves a claim that would be refused.
- A claim that you neither cancel nor replace goes just when it had references and all of them have
  gone. Otherwise it keeps just the references that are left.
- Every claim, old or new, is listed once, in order, and is rightly marked as `cancelled`, `fallen`,
  `new`, `reworded` or `kept`.
- If you file the claims that are listed as staying, with the amended pages and the same applicants
  and lateness, they're accepted, and get just the amended bill.
- An amendment changes just the kinds of page that it names, and its `claims` or `claims_per_page`
  replaces whichever the application had.
- Renumbering gives 1, 2, 3 and so on, and each reference is still to the same claim. It never changes
  a count, an amount or whether the amendment is refused.
- What an amendment costs or saves is the difference between the two totals.
- `Due now` is the sum of the rises in the excess claims, excess independent claims, alternatives and
  size fees, less the discount on that sum. It's never more than the amended total. The rises are from
  the bill for the office and application that you give.

**The command**

- It prices just the office, the application and the amendment that it read. With `--amend`, the bill
  and the savings are for the amended application.
- It prints no bill if it can't read a file, or if the application or the amendment is refused.
- It neither prices nor refuses a late application if the office's file was found to leave out `late`,
  or an amendment if a claim that replaces one with references was found to leave out `refers_to`.
  Finding which fields a file leaves out is only tested.
- With `--amend`, a refusal blames the application if that would be refused by itself, and otherwise
  the amendment. Without it, a refusal blames no file. Printing the file's name is only tested.
- Once its arguments are accepted, it exits with 1 for a refusal, 2 for a file that's unreadable or
  malformed, and 3 if writing the output fails. It exits with 0 only if the writing succeeds.
- No input can make this project's code reach outside a list.

## What's only tested

- Reading the JSON is only tested, with its defaults, the fields that it needs and its refusal of
  unknown ones.
- Tests check that a number in quotes, or with a third digit after its point, is malformed and that
  its field is named. They try each number of generated files in several bad forms.
- Tests check that the tables are printed in full and that each number is on the right line. They
  also check the counts' digits, and the ranges of dropped claims and of references.
- The messages are only tested. So are the exit codes for a wrong argument and a closed pipe, the
  rejection of a second `--amend`, and noticing that a write has failed.
- No proof can say that its formulas mean what this page says. So a plain model, which walks every
  path and prices each item by itself, checks the totals, savings and amendments of generated
  applications of up to nine claims.

## What's checked at run time

- The command checks the ranges of prices, percentages, pages, `claims_per_page` and claim numbers as
  it reads the files. It also checks the order of tiers, that there's an applicant, and that `pages`
  doesn't give both `claims` and `claims_per_page`. A caller of the library that builds such a value
  wrongly panics, and doesn't get a Refusal.
- A caller of the library also panics if it passes `left_without` or `tally_of` a position or a list
  that doesn't fit the claims.
- The code assumes seven things, and would panic if one were false: that two divisors aren't zero,
  that a subtraction doesn't go below zero, that each of a quote's claims has a saving, that the
  checked references of an amended claim can be renumbered, and can be printed as claim numbers, and
  that a string's escapes are valid in a file that has been read.

## Changing the program

Run `stet prove` for the proofs, and `stet test --scripts` for the tests. [NOTES.md](NOTES.md) has the
rules that must always hold, and the finer ones that this page leaves out.

- The command is src/main.stet. Its rules for files are in src/inputs.stet and
  src/written_numbers.stet, and its tables are in src/report.stet.
- The other modules in src/ are the library, and `quote` in src/fees.stet is the place to start.
- src/proof_only/ proves that the savings, the amended totals and the estimates are promises that are
  kept. It isn't part of the built program.
- Each module's tests are beside it, and the command's are in src/command_tests/, by subject. The slow
  model is src/model.tests, and the scripts in test/ run the built program.
