# Notes

## Open questions
SPEC.md names no country, so each of these is a guess that the accountant should check.

- **Is returned beer charged when it's shipped again?** Yes, at that day's rate. Its first charge was credited when it came back, so it bears duty once.
- **Which rate and period does an unproved export get?** The rate of the day it left, and the period that holds the day after its deadline.
- **Does late proof undo the duty?** No. It's refused.
- **Does an unexplained loss stop a return?** Yes, the return can't be filed until it's explained. No duty is charged on a loss.
- **How is duty rounded?** Down to the cent, for each keg and each line of cases.

## Rules that must always hold
1. No liter is taxed twice, even if it's returned and shipped again.
2. A credit uses the rate originally paid, and never exceeds that payment.
3. An export without proof by its deadline becomes taxable in exactly one period. One that's proved in time is never taxed.
4. Every sale is taxed, at the rate for its strength on the day it left.
5. A return that has been filed never changes.
6. No beer goes missing from the books. Blending makes and loses no alcohol, and a loss over the allowance is always listed.
7. Only brewers record cellar work, only dispatchers record removals, and only the accountant sets rates and files returns.
