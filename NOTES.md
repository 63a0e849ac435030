# Notes

## Open questions
- **What about cartons that were dispensed?** SPEC.md has no record of them. A pharmacy's share is
  the cartons that ended up there, dispensed or not, and those that nobody finds stay unaccounted
  for. So a lender that dispensed some can make its borrower's notice definite by mistake.
- **Are found cartons taken out of use?** We assume so, or counts couldn't be added up. A loan made
  after a count never carries the cartons that were counted.
- **How is a notice delivered?** SPEC.md names no mail or webhook, so pharmacists fetch theirs.
- **Who is cleared during a contradiction?** Nobody can tell which count is wrong, so no count clears
  anyone. A pharmacy that no shipment or loan could have reached, and that found none, stays cleared.

## Rules that must always hold
1. A pharmacy is cleared only when the records leave no way for it to hold the batch. Every other
   pharmacy has a notice.
2. A pharmacy's real share is within its bounds, and the bounds are as tight as the records allow.
3. A loan made before the lender could have received the batch spreads nothing.
4. Counts that exceed the number shipped are flagged as a contradiction, and clear nobody.
5. Every carton that was shipped is either found or shown as unaccounted for.
6. Only a pharmacy's own pharmacists read its notices and reply for it. Only an officer records a
   shipment, posts a recall or voids a record.
7. A record that the service has accepted is never lost.
