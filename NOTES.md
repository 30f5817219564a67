# Notes

## Open questions
None.

## Rules that must always hold
1. A claim that refers to itself, a later claim or a missing one is refused, and a sound set of
   claims never is.
2. My claims are counted exactly, by the office's method, however large the count gets.
3. I pay for just the claims and pages above the office's allowance, and a late fee only if I'm late.
4. We get a discount only if every one of us qualifies for it, and then we do get it.
5. The bill adds up to the cent, and a discount is never more than the fees.
6. If I drop a claim and its dependents, my bill falls by just the saving that I was shown, and no
   claim that's left refers to one that's gone.
7. If I file the claims as an amendment's table lists them, with the amended pages, they're accepted
   and cost just the total that I was shown.
8. A claim that I neither cancel nor replace goes just when it had references and all of them have
   gone. Otherwise it keeps just the references that are left.
9. Renumbering never changes a count or an amount.
10. With `claims_per_page`, my bill is just what it would be had I worked out the claims' pages myself
    and written that count in.
11. The command never shows me a bill that rests on a dropped amendment, on references that I lost
    without saying so, on a late fee that the office's file doesn't give, or on a number that's in
    quotes or has too many decimals.
12. With `--amend`, a refusal names the file that's at fault.

## Other rules
- An office's method and prices are input, and the caller says whether a filing is late.
- Claim numbers start at 1 or above, and may have gaps, as after a cancellation. A number in a gap
  is a missing claim. A number that's repeated or out of order is refused.
- Only one fault is reported: the first number that's out of order, or if there's none, the first bad
  reference as it's written, in the first claim that has one. A reference to a higher number is to a
  later claim only if that claim is there, and otherwise to a missing one.
- A reference that's repeated counts once, so "claim 1 or 1" has no alternatives.
- A claim with alternatives may refer to another such claim, though some offices object to that.
- An application may have no claims, but needs an applicant.
- A micro applicant qualifies as small too. Discounts don't stack.
- The discount comes off all the fees, including the late one.
- Amounts have two decimal places and no currency. The late percentage and the discount are each
  rounded once, to the nearest cent, with half a cent going up.
- A saving drops a claim when any one of its alternatives goes, even in an amended application.
- A saving leaves page counts that were written in as they are. With `claims_per_page`, it works out
  the pages of the claims that are left, as rule 6 needs, so it can include a fall in the size fee.
- Each saving is for one claim's drop alone, so they can't be added.
- A field that the command doesn't know is an error.
- A price or a percentage may have an exponent. It's the digits written after the point that count,
  so `1.5e3` is 1,500 and `1.500e3` is malformed.
- A late application needs the office's `late` even for a paid amendment, which adds no late fee.

### Pages
- With `claims_per_page`, the claims' pages are the number of claims divided by it, rounded up. Each
  claim counts once, under any method, and a gap in the numbers takes no room.
- `claims_per_page` is a whole number of at least 1, and is read as other counts are, so null, `3.0`
  and a number from 2^63 up are malformed. So is a `pages` that gives both it and `claims`, even as 0.

### Amendments
- An amendment cancels, replaces and adds claims, changes page counts and may renumber. Its numbers,
  and those in its refusals, are the ones before any renumbering. Applicants and lateness stay.
- Its `pages` may give `claims` or `claims_per_page`, which replaces whichever the application had.
  If it gives neither, the application's stays. An estimate is for the claims of the amended
  application, so adding or cancelling claims can change the size fee, and what's due.
- It's refused if the application is, even if it would mend the fault. It's also refused if its
  `claims` aren't in rising order, if it cancels a claim that the application lacks or that `claims`
  gives, if a new claim's number isn't above all of the application's, or if a claim that it gives
  would be refused in the amended application. The first fault in that order is reported.
- Cancelling claim 0 or below is refused as cancelling a missing claim, and isn't a malformed file.
- All the files are read before anything is refused, so a malformed one exits with 2 whatever else
  is wrong. A null in an amendment is malformed, as it is in an application.
- A claim that needs `refers_to` needs it even if it's cancelled too, or all that it referred to is.
  The first such claim in the amendment's file is named. If the application repeats a number, that
  claim has references if any of its copies does.
- A claim that `claims` gives never falls and has nothing struck. Its reference to a claim that goes,
  whether earlier or later, is to a missing claim.
- A claim is `reworded` just when it refers to a different set of claims. So one that's replaced with
  the same references, or whose references are only renumbered, is `kept`.
- Once the bill is paid, what's due is the sum of the rises in the excess claims, excess independent
  claims, alternatives and size fees, less the discount on that sum. Nothing is refunded or offset,
  and no late fee is added.
