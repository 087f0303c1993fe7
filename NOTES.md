# Notes

## Open questions
None.

## Rules that must always hold
1. No liter is taxed twice, however often it's returned, shipped again or corrected, and no more is given back for a removal than was charged. A credit uses the rate originally paid, or the corrected rate once a correction has repriced the removal.
2. Every sale that stands is taxed, at the rate for its strength on the day it left.
3. An export without proof by its deadline becomes taxable in exactly one period. One that's proved in time is never taxed while that proof stands, and if the proof is withdrawn, it owes just what it would have without it.
4. A keg return that's undone earns no credit. Once it's entered again, the duty is as if it had been right the first time.
5. A delivery note is never charged again because of its capitals or the spaces around it, even if two dispatchers enter it at once.
6. A filed return reads as it did when it was filed, whatever changes in the books or the program afterward. No correction or undo changes it, or the entries listed behind it.
7. Each correction is on exactly one return, even if it races with a filing. So the `due` of all filed returns and of today's draft add up, to the cent, to what the corrected removals owe so far.
8. No beer goes missing from the books. Blending makes and loses no alcohol, and undoing a write-off makes and loses no beer. A loss over the allowance is always listed. Every liter lost in a period is on its return exactly once, in a listed loss or in `lost_within_allowance`, unless that return was filed before there was such a figure.
9. Only brewers record cellar work or undo write-offs, only dispatchers record removals, undo keg returns or withdraw proofs, only the accountant sets rates and files returns, and only an admin lists accounts. That list never shows a token or its hash.
10. A replaced token changes nothing, however early its request began.
11. A request that's too large never gets 500, and changes nothing.
12. A `correction` that one write refuses as unreadable is refused by every write that takes one, and changes nothing.
13. A correction's reason is exactly the text that was sent.

## Other rules
Days:
- A record can be dated back, but not before its tank's last work, or before its lot was filled or its keg came back. None can be dated in the future.
- A period can be filed from the day after it ends. If its credits exceed its charges, `due` is negative, and isn't carried forward.

The cellar:
- A brew needs an empty tank. A transfer onto another batch makes a new batch, whose strength is the average by volume until it's tested. That's rounded to the nearest 0.01%, with half going up, and the rounded strength picks the band.
- Beer can't be packaged while any of it is untested. A later test doesn't change what's already packaged.
- Each loss is judged alone, so small ones never add up to an excessive one. A write-off has no allowance, so each one is excessive. No duty is charged on a loss.

Shipments and kegs:
- A keg leaves with all that's in it. Its name is matched exactly.
- Rarer spaces and line ends around a reference, such as U+202F and U+2028, make another reference.
- If older books have several shipments on one delivery note, each stands until it's canceled, and the reference is taken until all of them are.
- Proof covers the whole shipment.
- Any beer that comes back in a keg earns its credit, however late, and needn't be destroyed. It can be shipped again, at that day's rate, or written off, but not put back in a tank. Cases can't be returned.
- No record is kept of a keg return or a write-off that was undone, or of who undid it. A withdrawn proof's document isn't kept, and who withdrew it is only kept if that was a correction.

Duty:
- Duty is rounded down for each keg and each line of cases.
- A sale in a band whose price is 0 is taxable, and is on the return at 0.
- An unproved export gets the rate of the day it left, and not of the day that it's charged. If all of its beer is back by the deadline, it shows as exempt.
- Beer can't leave on a day with no rate table, so one that a standing removal needs can't be deleted. A canceled removal that's left with no table keeps its last rate.
- Changing the allowances or the days for proof affects only what's recorded afterward, which includes an export that's entered late.

Corrections:
- A `correction` is checked even where it isn't needed, and is then not kept.
- A late export's charge is in its correction only if the day of that charge is filed too.
- A correction's line is the net change for its kind and rate. It's listed even if that comes to nothing, as when two bands swap prices. A removal whose rate stays the same is in no line.
- Where a correction replaces an entry, the one that's taken off is listed first. A `correction_id` that doesn't exist lists nothing. `first_day` and `last_day` narrow a correction's entries, by each entry's own day.

Requests:
- The body of a cancellation, a withdrawal or a table's deletion is only read if it begins as a JSON object does, and any field but `correction` is ignored, even if it has half of a surrogate pair.
- If a request's `Content-Length` is over the limit, it's refused as soon as its headers arrive. So replacing its token while the body is still being sent doesn't make that a 401.
