# Reviews

## 2027-01-07, of 682d3f2

**No bug found.**

### What I tried
- 6,000 random runs of the built command against a separate model in Python. They had up to 24 claims
  before any amendment, and covered all three methods, gaps, repeated references, tiers, the largest
  prices, `claims_per_page`, `--savings` and every field of an amendment. Every line matched, apart
  from padding, which I didn't compare. The 1,247 that should be refused exited with 1 and no output.
- About 100 odd files: fractions of a cent, exponents, the largest numbers, nulls, repeated and
  misspelled fields, a byte order mark, deep nesting, and a file cut short or written twice. Also
  swapped arguments, a link, a pipe, a name that isn't UTF-8, and a full disk. Nothing panicked.
- The library from another project, by `stet add`: README.md's example, an amendment of an amendment,
  and writing its inputs as JSON and reading them back.
- Size. Amending a million claims took 1.3 s and 570 MB. Savings for 20,000 claims took 5 to 9 s, and
  7 to 35 s with 100 alternatives each, where README.md says about 5 and 20.

### For the owner to decide
None of these breaks a stated rule, but each can give a misleading amount with exit 0 and no warning.
They use examples/office.json and examples/lamp.json, whose total is 1,116.00.

README.md and NOTES.md don't warn of these:

1. **`Due now` assumes that the estimated pages were the ones paid for.** Give lamp.json
   `"claims_per_page": 3` in place of `"claims": 3`, and amend it with
   `{"is_paid": true, "pages": {"claims": 10}}`. `Due now` is 0.00. If it was really filed with 2 pages
   of claims, no size fee was paid, and 160.00 is due. Should `is_paid` with an estimate get a warning?
2. **Only the last `--amend` counts.** With one file that cancels claim 7 and then another that cancels
   claim 6, it shows claim 7 as `kept`, and `Saves 44.00`. Cancelling both saves 308.00. Should a
   second `--amend` be an error?
3. **Earlier amendments aren't remembered.** Pay for lamp.json, cancel claim 7, and then amend what's
   left by adding claim 7 again, with `is_paid`. The number is accepted, though the amendments' ticket
   says that numbers are never reused. `Due now` is 240.00, for just the claims that were first paid for.
4. **A price may be in quotes.** `"filing": "1.500"`, as some countries write 1,500, is read as 1.50.
   `"1,500"` is refused.

These are known gaps, and behave as README.md says:

5. Leaving out `drawings`, or both `claims` and `claims_per_page`, loses the size fee: 940.00.
6. With `is_paid`, `--savings` shows that claim 7 saves 264.00, though cancelling it refunds nothing.
7. The discount comes off the late fee too, which is 234.00 of the discount here.
8. Under `direct_references`, adding an alternative can lower a bill. If claim 4 counts as 3, changing
   claim 5 from "claim 4" to "claim 3 or 4" takes 100.00 off a large applicant's excess claims fee.

The owner has already settled 7, 8 and the missing pages of 5.
