# Notes

## Open questions
- **Does a claim go when just one of its alternatives is dropped?** Here it does. If claim 4 refers
  to "claim 2 or 3", it's a dependent of both, and dropping either one drops it. What's left can
  then be filed as it stands. An attorney might reword claim 4 and keep it, which would save less.
- **Should a claim with alternatives be allowed to refer to another such claim?** Here it is, with no
  warning, though some offices object. Under `direct_references`, adding an alternative can then lower
  the bill: if claim 4 counts as 3, a claim on "claim 4" counts as 3, but one on "claim 3 or 4" as 2.
  An office could instead have a setting that refuses such claims.
- **Does the discount come off every fee?** Here it does, even the late one. For an office that
  discounts only some of its fees, the bill would be too low. Each fee could instead have its own rate.
- **Should an application with no pages or no claims get a bill?** Here it does, and a kind of page
  that's left out counts as 0. So forgetting `drawings` can lose a size fee, with no warning. All four
  kinds could instead be required.
- **Which offices?** The spec names none, so an office's method and prices are input.
- **What makes a filing late?** The spec gives no deadlines, so the caller says whether it is.

## Rules that must always hold
1. A claim that refers to itself, a later claim or a missing one is refused, and a sound set of
   claims never is.
2. My claims are counted exactly, by the office's method, however large the count gets.
3. I pay for just the claims and pages above the office's allowance, and a late fee only if I'm late.
4. We get a discount only if every one of us qualifies for it, and then we do get it.
5. The bill adds up to the cent, and a discount is never more than the fees.
6. If I drop a claim and its dependents, my bill falls by just the saving that I was shown, and no
   claim that's left refers to one that's gone.

## Other rules
- Claim numbers start at 1 or above, and may have gaps, as after a cancellation. A number in a gap
  is a missing claim. A number that's repeated or out of order is refused.
- Only one fault is reported: the first number that's out of order, or if there's none, the first bad
  reference as it's written, in the first claim that has one. A reference to a higher number is to a
  later claim only if that claim is there, and otherwise to a missing one.
- A reference that's repeated counts once, so "claim 1 or 1" has no alternatives.
- A claim with alternatives may refer to another such claim, though some offices object to that.
- An application may have no claims, but needs an applicant.
- A micro applicant qualifies as small too. Discounts don't stack.
- The discount comes off all the fees, including the late one.
- Amounts have two decimal places and no currency. The late percentage and the discount are each
  rounded once, to the nearest cent, with half a cent going up.
- A saving leaves the page count as it is. Each is for one claim's drop alone, so they can't be added.
- A field that the command doesn't know is an error.
