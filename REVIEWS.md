# Reviews

## 2027-01-09, at d973549
**One bug found,** in replacing tokens. None was found in the duty or the stock.

### Bugs
1. **A replaced token can get itself a new one, so an intruder can outlast README.md's steps after a leak.** It works for about 3 seconds. So it beats those steps when a script runs them, and step 3 should catch it when they're done by hand.
   - **Input:** An intruder holds the token of Eve, an admin, and the server has been restarted with a new `ADMIN_TOKEN`. With Eve's token, he sends the headers of `POST /accounts/<Eve's id>/token`, with `Content-Length: 2`, and holds back the body. He opens a fresh one every 50 ms, and watches `GET /tanks`. The owner runs steps 2 to 4 from a script, which takes under 0.1 s. A second after `GET /tanks` gives him 401, he sends `{}` on a request that he opened before that.
   - **Right answer:** 401, and no token. README.md says that a new token ends the account's last one, and that step 3 shows whether the intruder got in between the owner's calls.
   - **What it did:** Both of step 3's checks passed, and then the intruder got 201 with a working admin token. With that he issued the accountant's token, and set a rate table to 0. It worked in all seven tries with a wait of 1 to 2.5 s, and got 503 from 2.9 s on. A `POST /accounts` that's held in the same way is taken too, and adds an admin.

### What was tried
This looked where the review below didn't. All of it was on the built server, with a real Postgres.
- Four random histories of 4,000 steps in the cellar, against a model in exact fractions. They had brews, tests, blends, packagings, losses at the edge of changing allowances, and the sales and filings that follow. Every strength, trace, loss and return agreed.
- Upgrades. Two of those histories began on the build of 0cdd2ad, and went through 7f56b24, 65e8194 and 80f09e3 to this one. Filed returns read the same, byte for byte, after each.
- Lots, losses, removals and entries, filtered and in pages of 1 to 100. Also the years 0, 1 and 9999, six time zones, odd queries, and unknown or doubled fields.
- Four callers who retried with an `Idempotency-Key`, while 466 database connections were cut, most readily at a commit. Each of 1,933 writes counted once. Those books were then dumped, restored, corrected and filed.
- Old books: 144,000 removals over six years, 3,650 daily returns, and 10,000 kegs from one batch. The slowest request corrected a year's table, in 10 s.

### For the owner to decide
NOTES.md allows each of these, and none is in the list below. All were seen, with 1,000 L brewed at 5%, and a table of 20 per liter of alcohol. The worst is first.

1. **A mistyped write-off or filling can't be put right, and the sale is then charged too little.** A brewer writes off 40 L of a 50 L keg, for 4. The sale is taken as 10 L, and is charged 10.00 where 46.00 is owed. A keg that's entered as filled with 5 L, for 50, can't be topped up either. Should cellar work have an undo while its day is open?
2. **A sale can't be corrected into a filed period if its packaging was forgotten too.** A keg is filled on January 10 and sold on January 12, and January is filed without either. The packaging can't be dated before February 1, so the sale gets `out_of_order`, even with a `correction`. Entered on February 1, when the rate is 30, it's charged 75.00 where 50.00 is owed. Should a packaging take a `correction`?
3. **Half a tank can go without an explanation.** Thirty-five transfers back and forth on one day, each losing 2%, lose 506.913 L. That's only in `lost_within_allowance`, and the return is filed. A test that takes the tank from 5% to 0.5% isn't on the return at all. Should a batch's total loss, or a large fall in strength, need explaining?
4. **Cases that come back can't be entered.** Five of a lot's ten cases are sold, and the customer sends them back. They keep their charge of 30.00, and selling all ten gets `not_in_stock`. The only way round is to cancel a sale that did happen. Should cases be returnable?
5. **One wrong day shuts a tank to all earlier work.** A brewer who is catching up leaves `day` out of a test, so it's dated today. Last week's packaging then gets `out_of_order`, so its sales can't be given their own days either. Should a tank's last record be correctable?
6. **A table that was put on the wrong day stays for good once that day is filed.** One is entered on January 15 by mistake, and is corrected to January 1's price of 20, since it can't be deleted. When January 1's is later corrected to 21, a sale of January 20 stays at 20. Should a deletion take a `correction`?

## 2027-01-09, at 6abed91
**No bug found.**

### What was tried
All of it was on the built server, with a real Postgres.
- Four random histories of 3,000 steps, against a model written apart from the program. They had sales, exports, proofs, keg returns and their undoing, refills, write-offs, cancellations, tables, corrections and filings. Each write was taken or refused as expected, the duty added up to the cent after every step, and filed returns and their entries never changed.
- Ten callers on two copies of the server for a minute, with one copy killed four times. About 14,000 writes were taken, and none got 500. The returns and the draft added up to what the removals owed, and each correction was on just one of them. At that load, 6 of 554 small table changes got 503.
- Strangers, each wrong role on an undo, repeats with and without an `Idempotency-Key`, odd numbers, days and text, and README.md's examples.
- Large books. Correcting the table behind 40,000 filed removals took 10 s. A shipment of 1,000 kegs took 1.3 s, and filing 3,000 explanations of 2,000 characters took 1 s. A blend that's 3,000 transfers deep was traced at once.

### For the owner to decide
NOTES.md allows each of these, but each could hurt a user. All were seen, with a table of 20 per liter of alcohol, `proof_days` of 10, and 50 L kegs at 5% that were filled on January 2. The worst is first.

1. **A mistyped keg return can keep its credit for good.** A keg is entered as back with 40 L for 4, and a brewer writes off the 4 L that are really in it. Undoing the return then gets `keg_used_since`. The credit stays at 40.00 where 4.00 is owed, and the keg can't be filled until 36 L that don't exist are written off too. Once the return's day is filed, undoing it gets `period_filed`, and no `correction` is taken. Should there be a way to put the liters right?
2. **One refilled keg fixes its whole shipment, mistakes included.** An export of K1 and K2 is given another export's proof. K1 comes back empty and is refilled, as kegs usually are. Canceling gets `keg_returned`, undoing gets `keg_used_since`, and a proof can't be withdrawn. Both kegs stay exempt, so 100.00 is never charged. A sale can't be put right after such a refill either. Should a proof, or a single removal, be correctable?
3. **A mistyped strength can't be put right once the beer is packaged.** A keg that's filled at 0.5% for 5% is charged 5.00 and not 50.00, even if the tank is tested again before the sale. Should a lot's strength be correctable?
4. **A dispatcher can take off a filed export charge after its deadline.** An unproved export of January 5 is charged and filed. Proof that's entered a year later with a `correction` gives the 50.00 back, so long as it's dated by January 15. And if the accountant has since raised `proof_days` to 90, canceling the export and entering it again gives it the new deadline, so proof dated February 10 is taken. Each shows as a correction. Should the accountant have to agree, and should a late export get the deadline of its own day?
5. **After an undo, a shipment can't be moved to an earlier day.** A sale is entered on February 5 for January 5, and its keg comes back. Undo the return and cancel the sale. Entering it on January 5 then gets `out_of_order`, even with a `correction`, though the keg has had no standing record since January 2. So its duty stays in the wrong period, at that period's rate. This follows from the ticket's rule for `since`. Should a cancellation put `since` back?
6. **An undo leaves no trace.** Any dispatcher can undo another's keg return and enter a larger one, and nothing shows that it happened. A cancellation does show who made it. Should an undo?
7. **A delivery note can still be charged twice under a spelling that looks the same.** `S1` and `S1` with a zero-width space after it both stand, and so do `É` and `é`. Should those count as one reference?
