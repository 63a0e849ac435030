# Notes

This has the rules that must always hold, and the others that neither SPEC.md nor README.md gives.

## Rules that must always hold
1. A pharmacy is cleared only when the records leave no way for it to hold the batch, or for its
   patients to have it. Its list leaves out only the recalls that cleared it. Each other one is there
   as a notice or is named as too large to work out, however large any one of them grows.
2. A pharmacy's real share is within its bounds, and so is what it dispensed, and what all of them
   dispensed. Every bound is as tight as the records allow.
3. A loan made before the lender could have received the batch spreads nothing.
4. Counts that exceed the number shipped are flagged as a contradiction, and clear nobody.
5. True counts are never flagged while the records are true, complete and confirmed, however many
   batches are recalled.
6. Every carton that was shipped is found, certainly dispensed or shown as unaccounted for, and none
   is counted twice.
7. A loan that only its borrower vouches for never narrows anyone's bounds or changes a flag, and
   notices still follow it, even if it's denied.
8. A dispensing never changes a contradiction, and narrows nobody's bounds unless it lessens a
   shortfall. Taking a name off a shortfall lessens it, even if its size stays the same.
9. The cross-check never changes the bounds or flags of a product's only recall.
10. Only a pharmacy's own pharmacists read its notices and reply for it. Only an officer records a
    shipment, posts a recall or voids a record. Only an officer or a pharmacy's own pharmacists record
    or list its dispensings.
11. Only the lender or an officer confirms or denies a loan. A confirmation is never lost, and no loan
    is ever both denied and confirmed.
12. A record that the service has accepted is never lost, except that a count replaces the last. Even
    then, cartons that were found are never taken back by the count of an earlier search.
13. At least one officer always remains, even when two remove each other at once.

## Other rules
- Any number of a loan's cartons may be of the batch, so repaying a loan doesn't clear the borrower.
- A shipment's date is the day on which it was delivered, and not when it left. A loan's is the day on
  which the cartons changed hands.
- Any number of a dispensing's cartons may be of the batch, if the pharmacy could have had them that
  day. Dispensed cartons are never lent or found afterward, and are part of the pharmacy's share.
- Found cartons are out of use, so a loan or a dispensing after a pharmacy's latest count never carries
  them.
- Cartons that could have been dispensed by the end of a search's day are no shortfall, but a later
  dispensing explains nothing.
- An instruction asks for dispensings and a count only while `needs_count` is true. During a
  contradiction, even a denied loan on a day after a pharmacy's find makes that true.
- An instruction says that patients may have the batch and should be contacted while the upper bound of
  `dispensed` is above 0. If the lower is above 0, it also says that they were given it.
- `since` follows every loan that isn't void, confirmed or not. Counts move it only through a
  contradiction, so a cleared pharmacy may have one.
- One day's events may have happened in any order. So a count doesn't cover cartons that arrived on
  the same day, and the pharmacy is asked for another, which it can settle from the next day on.
- A record that's dated after today gets 400, but one that's already stored stays if `UTC_OFFSET` changes.
  A count also gets 400 if its date had ended in every time zone when the recall was posted.
- A cleared pharmacy may send a count. Only a pharmacy's latest count is used, so those who borrowed
  between two of its searches may get a notice back.
- By sending a count, a pharmacist vouches that the pharmacy's dispensings are recorded. One that's
  recorded later still counts, and can bring its notice back.
- No other pharmacy is shown a count, but it may move their bounds. So a pharmacist who records a large
  loan from any pharmacy can read off what its count left over, even if the loan is never confirmed.
- A count with both an earlier date and a lower total than the last is taken to have arrived late,
  and gets 409 `later_count`. To correct both, correct one and then the other.
- A shortfall names the pharmacies that could have the missing cartons. Their counts then mean "at least
  this many", and they keep their notices.
- In the cross-check, "those batches" are all that the pharmacy counted on that date, even one
  whose count is neither under nor over. A shortfall from it names only that pharmacy.
- During a contradiction, no count narrows `dispensed`, even by the cartons that it found, since it may
  be the one that's wrong. A pharmacy that nothing could have reached, and that found none, stays cleared.
- A find that can only have passed an earlier search is a contradiction that names the finder, and
  both are asked to search again.
- A batch is recalled once, and only if it has a shipment. Batch numbers ignore case.
- A recall is never changed, and pharmacies and products are never removed.
- A pharmacist who records a dispensing for any other pharmacy gets 403 `not_your_pharmacy`.
- A loan is confirmed if its lender or an officer recorded it, or has confirmed it since. So is any
  that was stored before loans could be confirmed. Confirming or denying one gets 403 `not_the_lender`
  for its borrower and 404 for any other pharmacist, and otherwise 409 `loan_void` if it's void. After
  those, denying a confirmed one gets 409 `loan_confirmed`, and an officer voids it instead. Repeating
  either changes nothing.
- Voiding a denied loan doesn't end the denial.
- `?unconfirmed=false` and `?denied=false` filter nothing. With both true, the list of loans is empty.
- If both parties record a loan, it's two loans until one is voided. The borrower's only widens
  bounds, unless someone confirms it too.
- A dispensing counts toward the quota of the month in which it's recorded, whatever its `date`, and
  one that was stored without that time counts toward none.
- A recall that's too large is named to every pharmacy, even one that never had the product, and counts
  toward a page's `limit`.
- An officer chooses a pharmacist's first password, and can sign in as them until they change it, even
  after being removed. Nobody is forced to change it. An officer can also add an account at any
  pharmacy, so rule 10 trusts officers.
- Starting the server with a new `OFFICER_NAME` adds another officer. Each name works only once, so
  one who was removed and comes back needs another.
- Any officer can remove any other, whose sessions and sign-in end at once. What they recorded or
  confirmed stays. One's own id gets 409 `own_account`, and an id that isn't an officer's gets 404.
