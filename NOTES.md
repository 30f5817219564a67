# Notes

## Rules that must always hold
1. A claim that refers to itself, a later claim or a missing one is refused, and a sound set of
   claims never is.
2. My claims are counted exactly, by the office's method, however large the count gets.
3. I pay for just the claims and pages above the office's allowance, and a late fee only if I'm late.
4. We get a discount only if every one of us qualifies for it, and then we do get it.
5. The bill adds up to the cent, and a discount is never more than the fees.
6. If I drop a claim and its dependents, my bill falls by just the saving that I was shown, and no
   claim that's left refers to one that's gone.
7. If I file the claims as an amendment's table lists them, with the amended pages, they're accepted
   and cost just the total that I was shown.
8. A claim that I neither cancel nor replace goes just when it had references and all of them have
   gone. Otherwise it keeps just the references that are left.
9. Renumbering never changes a count or an amount.
10. With `claims_per_page`, my bill is just what it would be had I worked out the claims' pages myself
    and written that count in.
11. The command never shows me a bill that rests on a dropped amendment, on references that I lost
    without saying so, on a late fee that the office's file doesn't give, or on a number that's in
    quotes or has too many decimals.
12. With `--amend`, a refusal names the file that's at fault.

## Other rules
- An application may have no claims.
- A reference that's repeated counts once, so "claim 1 or 1" has no alternatives.
- A reference to a higher number is to a later claim only if that claim is there, and stays through
  any amendment. Otherwise it's to a missing one.
- Amounts have no currency. The late percentage and each discount are rounded once, with half a cent
  going up.
- A price or a percentage may have an exponent. It's the digits written after the point that count,
  so `1.5e3` is 1,500 and `1.500e3` is malformed.
- A null is malformed in any file. So is a count, such as `claims_per_page`, that's written as `3.0`
  or is 2^63 or more.
- All the files are read before anything is refused, so a malformed one exits with 2 whatever else
  is wrong.
- A late application needs the office's `late` even for a paid amendment, which adds no late fee.
- A claim that needs `refers_to` needs it even if it's cancelled too, or all that it referred to is.
  The first such claim in the amendment's file is named. If the application repeats a number, that
  claim has references if any of its copies does.
- An amendment's refusal gives only the first fault, in this order: the application is refused, its
  own `claims` aren't in rising order, it cancels a claim that the application lacks or that `claims`
  gives, a new claim's number is too low, or a claim that it gives has a bad reference.
- Cancelling claim 0 or below is refused as cancelling a missing claim, and isn't a malformed file.
