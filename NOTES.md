# Notes

## Open questions
- **Does a claim go when just one of its alternatives is dropped?** Here it does. If claim 4 refers
  to "claim 2 or 3", it's a dependent of both, and dropping either one drops it. What's left can
  then be filed as it stands. An attorney might reword claim 4 and keep it, which would save less.
- **Which offices?** The spec names none, so an office's method and prices are input.
- **What makes a filing late?** The spec gives no deadlines, so the caller says whether it is.

## Rules that must always hold
1. A claim that refers to itself, a later claim or a missing one is refused, and a sound set of
   claims never is.
2. My claims are counted exactly, by the office's method, however large the count gets.
3. I pay for just the claims and pages above the office's allowance, and a late fee only if I'm late.
4. We get a discount only if every one of us qualifies for it, and then we do get it.
5. The bill adds up to the cent, and a discount is never more than the fees.
6. If I drop a claim and its dependents, my bill falls by just the saving that I was shown, and no
   claim that's left refers to one that's gone.
