# Notes

## Open questions
- **What about cartons that were dispensed?** SPEC.md has no record of them. A pharmacy's share is
  the cartons that ended up there, dispensed or not, and those that nobody finds stay unaccounted
  for. So a lender that dispensed some can make its borrower's notice definite by mistake, and both
  are then asked to search again for good. The alternative is a count of cartons dispensed.
- **Does a recall ever close?** It follows its product's loans for ever, so each gets slower to read,
  and adds to the pages that a pharmacist goes through. The alternative is for an officer to close it.
- **What about the passwords that a removed officer chose?** An officer picks each pharmacist's first
  password. So one who has left can still sign in as any pharmacist who hasn't changed it, and confirm
  that pharmacy's loans or send its counts. The alternative is to force a change at the first sign-in.

## Rules that must always hold
1. A pharmacy is cleared only when the records leave no way for it to hold the batch. Every other
   pharmacy has a notice.
2. A pharmacy's real share is within its bounds, and the bounds are as tight as the records allow.
3. A loan made before the lender could have received the batch spreads nothing.
4. Counts that exceed the number shipped are flagged as a contradiction, and clear nobody.
5. Every carton that was shipped is either found or shown as unaccounted for.
6. Only a pharmacy's own pharmacists read its notices and reply for it. Only an officer records a
   shipment, posts a recall or voids a record.
7. A record that the service has accepted is never lost, except that a count replaces the last.
8. Cartons that were found are never taken back by the count of an earlier search.
9. A loan that only its borrower vouches for never narrows anyone's bounds or changes a flag, and
   notices still follow it.
10. Only the lender or an officer confirms a loan, and a confirmation is never lost.
11. At least one officer always remains, even when two remove each other at once.

## Other rules
- Any number of a loan's cartons may be of the batch, so repaying a loan doesn't clear the borrower.
- A shipment's date is the day on which it was delivered, and not when it left. A loan's is the day on
  which the cartons changed hands.
- Found cartons are out of use, so a loan made after a pharmacy's latest count never carries them.
- Pharmacists fetch their notices. Nothing is sent to them.
- One day's events may have happened in any order. So a count doesn't cover cartons that arrived on
  the same day, and the pharmacy is asked for another, which it can settle from the next day on.
- A new shipment, loan or count gets 400 if it's dated after today at `UTC_OFFSET`, and one that's
  already stored stays. A count also gets 400 if its date had ended in every time zone when the recall
  was posted.
- A count is a pharmacy's total so far, and replaces its last one. A cleared pharmacy may send one.
  Only the latest is used, so those who borrowed between two searches may get a notice back.
- No other pharmacy is shown a count, but it may move their bounds. So a pharmacist who records a large
  loan from any pharmacy can read off what its count left over, even if the loan is never confirmed.
- A count with both an earlier date and a lower total than the last is taken to have arrived late,
  and gets 409 `later_count`. To correct both, correct one and then the other.
- In a shortfall, the counts of the pharmacies that could have the missing cartons mean "at least
  this many". Those pharmacies keep their notices.
- In a contradiction, the bounds come from the shipments and loans, raised to what each pharmacy
  found. One that it names is treated as if it could have had the contradiction's `cartons` more since
  the first shipment, or its own count more if that's less. So those that it lent to get a notice.
- No count clears anyone during a contradiction. A pharmacy that nothing could have reached, and that
  found none, stays cleared.
- A find that can only have passed an earlier search is a contradiction that names the finder, and
  both are asked to search again.
- No `at_most` is more than the larger of the report's `shipped` and `found`.
- A recall is never closed or changed, and follows records that are added or voided after it. So a
  cleared pharmacy can get its notice back.
- A batch is recalled once, and only if it has a shipment. Batch numbers ignore case.
- A mistaken shipment or loan is voided and entered again. It stays in the lists, marked `is_void`.
- A loan is confirmed if its lender or an officer recorded it, or has confirmed it since. So is any
  that was stored before loans could be confirmed. Confirming one gets 403 `not_the_lender` for its
  borrower and 404 for any other pharmacist, and otherwise 409 `loan_void` if it's void.
- `contradiction`, `shortfall`, `unaccounted` and how far each count is trusted come from the
  confirmed loans alone. The bounds then allow for every loan.
- A recall follows its product's loans from the day of its first shipment or count on, so
  `unconfirmed_loans` leaves out earlier ones, and void ones. `?unconfirmed=false` filters nothing.
- If both parties record a loan, it's two loans until one is voided. The borrower's only widens
  bounds, unless someone confirms it too.
- Codes are 1 to 40 capital letters, digits or hyphens. Pharmacies and products are never removed.
- A batch, a loan or a count has at most 1,000,000,000 cartons. A pharmacist's account can record
  20,000 loans.
- README.md's limits on size stand.
- An officer chooses a pharmacist's first password, and can sign in as them until they change it. An
  officer can also add an account at any pharmacy, so rule 6 trusts officers.
- Starting the server with a new `OFFICER_NAME` adds another officer. Each name works only once, so
  one who was removed and comes back needs another.
- Any officer can remove any other, whose sessions and sign-in end at once. What they recorded or
  confirmed stays. One's own id gets 409 `own_account`, and an id that isn't an officer's gets 404.
