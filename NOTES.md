# Notes

## Open questions
- **Which no-break spaces and line ends are ignored around a reference?** U+00A0, carriage return and line feed. Rarer ones, such as the narrow no-break space U+202F or the line separator U+2028, still make it another reference.

## Rules that must always hold
1. No liter is taxed twice, even if it's returned and shipped again.
2. A credit uses the rate originally paid, and never exceeds that payment.
3. An export without proof by its deadline becomes taxable in exactly one period. One that's proved in time is never taxed.
4. Every sale is taxed, at the rate for its strength on the day it left.
5. A filed return reads as it did when it was filed, whatever changes in the books or the program afterward.
6. No beer goes missing from the books. Blending makes and loses no alcohol, and a loss over the allowance is always listed. Every liter lost in a period is on its return exactly once, in a listed loss or in `lost_within_allowance`, unless that return was filed before there was such a figure.
7. Only brewers record cellar work, only dispatchers record removals, only the accountant sets rates and files returns, and only an admin lists accounts. That list never shows a token or its hash.
8. A delivery note is never charged again because of its capitals or the spaces around it, even if two dispatchers enter it at once.

## Other rules
- A record can be dated back, but not into a filed period, before its tank's last work, or before its lot was filled or its keg came back. None can be dated in the future.
- Every day that's entered is taken on trust, including the day that proof arrived.
- Proof counts by the day it arrived, and is refused if that's after the deadline. It can be entered until the export's charge is on a filed return, and covers the whole shipment.
- An unproved export gets the rate of the day it left, in the period that holds the day after its deadline.
- Exported beer that's back by the deadline is never charged. If all of it is, the removal shows as exempt.
- Duty is rounded down to the cent, for each keg and each line of cases.
- A sale in a band whose price is 0 is taxable, and is on the return at 0.
- Changing a rate table reprices the removals that it covers, and their credits. A table can't be added, changed or deleted on a filed day. Beer can't leave on a day with no table.
- Changing the allowances or the days for proof affects only what's recorded afterward.
- Each loss is judged alone, so small ones never add up to an excessive one. A return can't be filed until its excessive losses are explained, and the others need no explanation. No duty is charged on a loss.
- A write-off has no allowance, so each one needs an explanation.
- A brew needs an empty tank. A transfer onto another batch makes a new batch, whose strength is the average by volume until it's tested. That's rounded to the nearest 0.01%, with half going up, and the rounded strength picks the band.
- Beer can't be packaged while any of it is untested. A later test doesn't change what's already packaged.
- A keg leaves with all that's in it, and has to be back and empty to be filled again. Its name is matched exactly.
- Any beer that comes back in a keg earns its credit, however late, and needn't be destroyed.
- Returned beer can be shipped again, at that day's rate, or written off, but not put back in a tank. Cases can't be returned.
- If older books have several shipments on one delivery note, each stands until it's canceled, and the reference is taken until all of them are.
- A shipment can be canceled until its day is filed or one of its kegs is back. That deletes its removals, restores the stock and frees its reference.
- A period can be filed from the day after it ends. If its credits exceed its charges, `due` is negative, and isn't carried forward.
- A filed period can't be amended. A forgotten record has to be dated in the open period, and gets that day's rate.
- In the open period, a mistake can be put right only in a shipment, a rate table, an explanation, or the strength of beer that's still in its tank.
