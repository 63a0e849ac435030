# Reviews

## 9 January 2027, at 24abe4f

### What was tried
All of it was on the built server, over HTTP.
- 20,000 small drawn recalls, with confirmed, unconfirmed, denied and void loans, dispensings and counts,
  against a new model that lists every history. The flags, bounds and `needs_count` agreed, but for 13
  finds that had passed an earlier search, which are contradictions as NOTES.md says. During a
  contradiction, the upper bounds were only checked to be no lower than with no counts.
- Three simulated towns of 300 to 2,000 pharmacies, with 20,000 loans and up to 300,000 dispensings. With
  no counts and with honest ones, every real share was within its bounds. Reports took up to 16 s, even
  after a wild miscount, and didn't hold up writes.
- Strangers, a removed pharmacist, odd dates, numbers, names and cursors, and answering loans while paging
  through them. Repeated keys, a denial racing a confirmation, and one recall posted eight times at once.
  A kill and a restart, a second server on the same data, and a journal cut short. None found a bug.

### Bug
**1. One old recall of a much-dispensed product keeps other recalls' notices from being delivered.**

Input: register 2,000 pharmacies, P0000 to P1999, and three products. There are no loans or counts.
1. Ship 10 of product W to P1999, and recall that batch.
2. Ship 50 of product X to each of P0000 to P0599, dated 366 days ago, and recall that batch.
3. Ship 10 of product Y to P1999, and recall that batch.
4. Record one dispensing of X a day at each pharmacy, of 1 to 8 cartons, from 365 days ago on. That's
   730,000 in all, and 365 for each pharmacy, far below an account's quota.
5. As P1999's pharmacist, call `GET /notices`, and follow `next`.

Right answer: the definite notices for Y and W, each of which has one shipment and no other record.
SPEC.md has a recall reach every pharmacy that might hold the batch, and so does rule 1. P1999 never had
X's batch. README.md gives a size at which a recall's own notice fails, for loans only, but says nothing of
other recalls failing with it. Recalls are never closed, so a year of ordinary use gets here.

What the program did:

| Dispensings of X | P1999's list of notices | X's own notice and report |
|-|-|-|
| 500,000 | Y and W | 200 |
| 550,000 to 650,000 | Y, and then 507 `over_memory` with no `next`, so W is never reached | 507 |
| 700,000 and 730,000 | **The first page gets 507, so not even the new recall of Y is delivered** | 507 |

It's the same with `?limit=1`, and after a restart. `GET /notices/:id` still gives Y's and W's notices,
but only the list tells a pharmacist their ids. `/healthz` stays 200.

### For the owner to decide
Each of these was seen, and follows README.md or NOTES.md, but could hurt someone. Alder is shipped 10.
1. **A lender's word alone clears it, and the borrower can't dispute it.** Alder counts 0, and records a
   loan of 10 to Birch that it never made. Alder is cleared with no flag, and Birch is definite. Denying
   the loan gets 403 for Birch and 409 for an officer, who has to void it. Alder's notice does come back
   once Birch counts 0.
2. **A denied loan can leave its borrower cleared.** Birch borrows 4 from Alder, but names Cedar, which
   denies it. Birch is cleared, and the report has `unconfirmed_loans` 0 and no flag. Only
   `GET /loans?denied=true` shows that Birch says it borrowed from someone. Should the report count those?
3. **A find doesn't cast doubt on the finder's lender.** Cedar borrows 4 from Birch, which has no shipment,
   and finds 3. The contradiction names only Cedar. Birch, its only recorded source, stays cleared, though
   it has dispensed 8 of the product.
4. **A late count from the same day wipes out a find.** Alder, which has dispensed 10 of the product,
   counts 6, and then that morning's count of 0 arrives. The report has 0 found, 10 certainly dispensed
   and no flag. Rule 8 goes by dates alone, so this looks like a correction.
5. **A count can be dated the day before the recall.** At `UTC_OFFSET` +00:00, a recall posted at 01:05
   took Alder's count of 10, dated yesterday. That cleared Birch, which borrowed 4 from Alder today,
   though nothing had been set aside yesterday. The server knows the time zone, and could refuse that date.
6. **A mistyped year drops a loan without a word.** Alder's loan of 4 to Birch, dated a year early, leaves
   Birch cleared. Even the years 0000 and 0026 are accepted.
7. **An unrecorded dispensing can go unnoticed.** Alder lends Birch 4, dispenses 4 of the product and counts
   6. Birch counts 0, and records no dispensing. It's cleared, with no flag and nothing unaccounted for,
   so if its patients got those 4, nobody contacts them.
8. **Any pharmacist can read off another's count.** Alder counts 7. Cedar records a loan of 1,000 from
   Alder, and its own notice then says at most 3.
