# Notes

## Open questions
SPEC.md names no country and leaves these open, so each answer is a guess that the accountant should check.

- **Is returned beer charged when it's shipped again?** Yes, at that day's rate. Its first charge was credited when it came back, so it bears duty once.
- **Which rate and period does an unproved export get?** The rate of the day it left, and the period that holds the day after its deadline.
- **Does late proof undo the duty?** No. It's refused.
- **Does an unexplained loss stop a return?** Yes, the return can't be filed until it's explained. No duty is charged on a loss.
- **Does a credit need the beer to be destroyed, or to be back within some time?** No. Any beer that comes back in a keg earns it.
- **How is a mistake in a filed period put right?** It can't be amended. A forgotten record has to be dated in the open period, and gets that day's rate.
- **How is duty rounded?** Down to the cent, for each keg and each line of cases.
- **Do small losses add up to one that needs explaining?** No, each is judged alone. So 35 transfers that each lose 2% lose half of a batch, and the return lists nothing. The alternative is an allowance for each batch too.
- **Who says that proof arrived in time?** The dispatcher, whose date is taken on trust. Until the charge is filed, proof that's entered months late with an earlier date makes the export exempt. The alternative is to count the day that it's entered.
- **Can a mistake in the open period be put right?** Only in a shipment, a rate table, an explanation, or the strength of beer that's still in its tank. A keg that's entered as empty loses its credit, and beer that's packaged at a mistyped strength is taxed at it. The alternative is to let those be canceled too.
- **Are `D1`, `d1` and `D1 ` one delivery note?** No, a reference is matched exactly. So a note for cases that's entered again with a stray space is taken from stock and charged again, until it's canceled. The alternative is to ignore case and outer spaces.

## Rules that must always hold
1. No liter is taxed twice, even if it's returned and shipped again.
2. A credit uses the rate originally paid, and never exceeds that payment.
3. An export without proof by its deadline becomes taxable in exactly one period. One that's proved in time is never taxed.
4. Every sale is taxed, at the rate for its strength on the day it left.
5. A return that has been filed never changes.
6. No beer goes missing from the books. Blending makes and loses no alcohol, and a loss over the allowance is always listed.
7. Only brewers record cellar work, only dispatchers record removals, and only the accountant sets rates and files returns.

## Other rules
- A record can be dated back, but not into a filed period, before its tank's last work, or before its lot was filled or its keg came back. None can be dated in the future.
- Proof counts by the day it arrived. It can be entered until the export's charge is on a filed return, and covers the whole shipment.
- Exported beer that's back by the deadline is never charged. If all of it is, the removal shows as exempt.
- A sale in a band whose price is 0 is taxable, and is on the return at 0.
- Changing a rate table reprices the removals that it covers, and their credits. A table can't be added, changed or deleted on a filed day. Beer can't leave on a day with no table.
- Changing the allowances or the days for proof affects only what's recorded afterward.
- A write-off has no allowance, so each one needs an explanation.
- A brew needs an empty tank. A transfer onto another batch makes a new batch, whose strength is the average by volume until it's tested. That's rounded to the nearest 0.01%, with half going up, and the rounded strength picks the band.
- Beer can't be packaged while any of it is untested. A later test doesn't change what's already packaged.
- A keg leaves with all that's in it, and has to be back and empty to be filled again. Its name is matched exactly.
- Returned beer can be shipped again or written off, but not put back in a tank. Cases can't be returned.
- A shipment can be canceled until its day is filed or one of its kegs is back. That deletes its removals, restores the stock and frees its reference.
- A period can be filed from the day after it ends. If its credits exceed its charges, `due` is negative, and isn't carried forward.
