# Reviews

## 2027-01-07, of 682d3f2

**No bug found.**

### What I tried
- 6,000 random runs of the built command against a separate model in Python. They had up to 24 claims
  before any amendment, and covered all three methods, gaps, repeated references, tiers, the largest
  prices, `claims_per_page`, `--savings` and every field of an amendment. Every line matched, apart
  from padding, which I didn't compare. The 1,247 that should be refused exited with 1 and no output.
- About 100 odd files: fractions of a cent, exponents, the largest numbers, nulls, repeated and
  misspelled fields, a byte order mark, deep nesting, and a file cut short or written twice. Also
  swapped arguments, a link, a pipe, a name that isn't UTF-8, and a full disk. Nothing panicked.
- The library from another project, by `stet add`: README.md's example, an amendment of an amendment,
  and writing its inputs as JSON and reading them back.
- Size. Amending a million claims took 1.3 s and 570 MB. Savings for 20,000 claims took 5 to 9 s, and
  7 to 35 s with 100 alternatives each, where README.md says about 5 and 20.

### For the owner to decide
None of these breaks a stated rule, but each can give a misleading amount with exit 0 and no warning.
They use examples/office.json and examples/lamp.json, whose total is 1,116.00.

README.md and NOTES.md don't warn of these:

1. **`Due now` assumes that the estimated pages were the ones paid for.** Give lamp.json
   `"claims_per_page": 3` in place of `"claims": 3`, and amend it with
   `{"is_paid": true, "pages": {"claims": 10}}`. `Due now` is 0.00. If it was really filed with 2 pages
   of claims, no size fee was paid, and 160.00 is due. Should `is_paid` with an estimate get a warning?
2. **Only the last `--amend` counts.** With one file that cancels claim 7 and then another that cancels
   claim 6, it shows claim 7 as `kept`, and `Saves 44.00`. Cancelling both saves 308.00. Should a
   second `--amend` be an error?
3. **Earlier amendments aren't remembered.** Pay for lamp.json, cancel claim 7, and then amend what's
   left by adding claim 7 again, with `is_paid`. The number is accepted, though the amendments' ticket
   says that numbers are never reused. `Due now` is 240.00, for just the claims that were first paid for.
4. **A price may be in quotes.** `"filing": "1.500"`, as some countries write 1,500, is read as 1.50.
   `"1,500"` is refused.

These are known gaps, and behave as README.md says:

5. Leaving out `drawings`, or both `claims` and `claims_per_page`, loses the size fee: 940.00.
6. With `is_paid`, `--savings` shows that claim 7 saves 264.00, though cancelling it refunds nothing.
7. The discount comes off the late fee too, which is 234.00 of the discount here.
8. Under `direct_references`, adding an alternative can lower a bill. If claim 4 counts as 3, changing
   claim 5 from "claim 4" to "claim 3 or 4" takes 100.00 off a large applicant's excess claims fee.

The owner has already settled 7, 8 and the missing pages of 5.

## 2027-01-07, of 7758e74

**No bug found.** The code hasn't changed since the review above, so I looked where that one didn't.

### What I tried
- Against a new model in Python, with its own strict reader of the files. It compared exit codes, the
  wording of refusals, and the output byte for byte, with its padding. Everything matched:
  - 40,000 copies of the examples with a token, a field or a byte changed. 5,001 got a bill, 2,805
    were refused and 32,194 were malformed. Also each example cut short at every byte.
  - Every way that four claims can refer to one another, with every set of them cancelled, under each
    method. And every discount from 0 to 100%, in steps of 0.01.
  - 300 applications of 60 to 219 claims under `every_path`, with very long counts, claim numbers
    around 2^31 and 2^53 and just below 2^63, and the largest pages and blocks.
- The build from before `claims_per_page`, beside today's. On 9,863 changed examples without that field,
  the output, the messages and the exit codes were the same.
- 27 wrong ways to write `claims_per_page`, in an application and in an amendment. All exit with 2. The
  message names the field, unless the file isn't JSON or the `claims` beside it is itself malformed.
- About 25 odd command lines, very long paths, CRLF and UTF-16, the program piped into itself, input
  that stalls for 35 s, a slow reader of a non-blocking pipe, and output cut off by a size limit (exit 3).
- The library from another project, with values that go wrong at run time, such as a negative price,
  tiers out of order or no applicants. Each panics where it's built, as README.md says.
- Other large shapes: 1,000 tiers, a claim with 300,000 alternatives, and claim numbers 2^32 apart each
  took under a second. Under `every_path`, with each claim on the two before it, the bill for 100,000
  claims took 0.3 s, and the savings for 20,000 took 16 s, where README.md says about 5.

### For the owner to decide
The questions above are still open. These are new, and none breaks a stated rule. Those with amounts
exit with 0 and no warning, and use examples/office.json and examples/lamp.json (1,116.00).

1. **A late filing at an office with no `late` pays no late fee.** Take `late` out of office.json, and
   the total is 960.00, though lamp.json says `is_late`. README.md warns of pages that are left out,
   but not of prices. Should it, or should this be an error?
2. **Giving just a claim's number in an amendment makes it independent.** An attorney who changes only
   the words of claim 3 might write `{"claims": [{"number": 3}]}`. It's shown as `reworded`, with
   `Saves 220.00`, and only the `-` under `Refers to` says directly that its references have gone.
3. **A caller of the library doesn't get the command's check for misspelled fields.** `Application` can
   be read by `json.decode`, which skips `refersTo`, `claimsPerPage` and `isLate`, so the quote is for
   an independent claim, no pages of claims and a filing that's on time. Should README.md say to use
   `json.decode_strict`?
4. **Blocks begin again at each tier.** Add a size tier above 110 with the same price and `per` as the
   first, and 120 pages cost 800.00 in place of 400.00. README.md implies this. It matters only if a
   tier ends in the middle of a block.
5. **With `--amend`, a refusal doesn't say which file is at fault.** If the application's claim 6 refers
   to itself and the amendment mends that, the message is "claim 6 refers to itself". It's the same
   when the application is sound and the amendment has the mistake.
6. **A file is read whole, with no limit.** Given /dev/zero, the program ran until it was killed, with
   no message. Only a wrong argument would do this.
