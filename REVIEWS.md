# Reviews

## 2027-01-09, at 6abed91
**No bug found.**

### What was tried
All of it was on the built server, with a real Postgres.
- Four random histories of 3,000 steps, against a model written apart from the program. They had sales, exports, proofs, keg returns and their undoing, refills, write-offs, cancellations, tables, corrections and filings. Each write was taken or refused as expected, the duty added up to the cent after every step, and filed returns and their entries never changed.
- Ten callers on two copies of the server for a minute, with one copy killed four times. About 14,000 writes were taken, and none got 500. The returns and the draft added up to what the removals owed, and each correction was on just one of them. At that load, 6 of 554 small table changes got 503.
- Strangers, each wrong role on an undo, repeats with and without an `Idempotency-Key`, odd numbers, days and text, and README.md's examples.
- Large books. Correcting the table behind 40,000 filed removals took 10 s. A shipment of 1,000 kegs took 1.3 s, and filing 3,000 explanations of 2,000 characters took 1 s. A blend that's 3,000 transfers deep was traced at once.

### For the owner to decide
NOTES.md allows each of these, but each could hurt a user. All were seen, with a table of 20 per liter of alcohol, `proof_days` of 10, and 50 L kegs at 5% that were filled on January 2. The worst is first.

1. **A mistyped keg return can keep its credit for good.** A keg is entered as back with 40 L for 4, and a brewer writes off the 4 L that are really in it. Undoing the return then gets `keg_used_since`. The credit stays at 40.00 where 4.00 is owed, and the keg can't be filled until 36 L that don't exist are written off too. Once the return's day is filed, undoing it gets `period_filed`, and no `correction` is taken. Should there be a way to put the liters right?
2. **One refilled keg fixes its whole shipment, mistakes included.** An export of K1 and K2 is given another export's proof. K1 comes back empty and is refilled, as kegs usually are. Canceling gets `keg_returned`, undoing gets `keg_used_since`, and a proof can't be withdrawn. Both kegs stay exempt, so 100.00 is never charged. A sale can't be put right after such a refill either. Should a proof, or a single removal, be correctable?
3. **A mistyped strength can't be put right once the beer is packaged.** A keg that's filled at 0.5% for 5% is charged 5.00 and not 50.00, even if the tank is tested again before the sale. Should a lot's strength be correctable?
4. **A dispatcher can take off a filed export charge after its deadline.** An unproved export of January 5 is charged and filed. Proof that's entered a year later with a `correction` gives the 50.00 back, so long as it's dated by January 15. And if the accountant has since raised `proof_days` to 90, canceling the export and entering it again gives it the new deadline, so proof dated February 10 is taken. Each shows as a correction. Should the accountant have to agree, and should a late export get the deadline of its own day?
5. **After an undo, a shipment can't be moved to an earlier day.** A sale is entered on February 5 for January 5, and its keg comes back. Undo the return and cancel the sale. Entering it on January 5 then gets `out_of_order`, even with a `correction`, though the keg has had no standing record since January 2. So its duty stays in the wrong period, at that period's rate. This follows from the ticket's rule for `since`. Should a cancellation put `since` back?
6. **An undo leaves no trace.** Any dispatcher can undo another's keg return and enter a larger one, and nothing shows that it happened. A cancellation does show who made it. Should an undo?
7. **A delivery note can still be charged twice under a spelling that looks the same.** `S1` and `S1` with a zero-width space after it both stand, and so do `É` and `é`. Should those count as one reference?
