# Reviews

## 9 January 2027, at 24abe4f

### What was tried
All of it was on the built server, over HTTP.
- 20,000 small drawn recalls, with confirmed, unconfirmed, denied and void loans, dispensings and counts,
  against a new model that lists every history. The flags, bounds and `needs_count` agreed, but for 13
  finds that had passed an earlier search, which are contradictions as NOTES.md says. During a
  contradiction, the upper bounds were only checked to be no lower than with no counts.
- Three simulated towns of 300 to 2,000 pharmacies, with 20,000 loans and up to 300,000 dispensings. With
  no counts and with honest ones, every real share was within its bounds. Reports took up to 16 s, even
  after a wild miscount, and didn't hold up writes.
- Strangers, a removed pharmacist, odd dates, numbers, names and cursors, and answering loans while paging
  through them. Repeated keys, a denial racing a confirmation, and one recall posted eight times at once.
  A kill and a restart, a second server on the same data, and a journal cut short. None found a bug.

### Bug
**1. One old recall of a much-dispensed product keeps other recalls' notices from being delivered.**

Input: register 2,000 pharmacies, P0000 to P1999, and three products. There are no loans or counts.
1. Ship 10 of product W to P1999, and recall that batch.
2. Ship 50 of product X to each of P0000 to P0599, dated 366 days ago, and recall that batch.
3. Ship 10 of product Y to P1999, and recall that batch.
4. Record one dispensing of X a day at each pharmacy, of 1 to 8 cartons, from 365 days ago on. That's
   730,000 in all, and 365 for each pharmacy, far below an account's quota.
5. As P1999's pharmacist, call `GET /notices`, and follow `next`.

Right answer: the definite notices for Y and W, each of which has one shipment and no other record.
SPEC.md has a recall reach every pharmacy that might hold the batch, and so does rule 1. P1999 never had
X's batch. README.md gives a size at which a recall's own notice fails, for loans only, but says nothing of
other recalls failing with it. Recalls are never closed, so a year of ordinary use gets here.

What the program did:

| Dispensings of X | P1999's list of notices | X's own notice and report |
|-|-|-|
| 500,000 | Y and W | 200 |
| 550,000 to 650,000 | Y, and then 507 `over_memory` with no `next`, so W is never reached | 507 |
| 700,000 and 730,000 | **The first page gets 507, so not even the new recall of Y is delivered** | 507 |

It's the same with `?limit=1`, and after a restart. `GET /notices/:id` still gives Y's and W's notices,
but only the list tells a pharmacist their ids. `/healthz` stays 200.

### For the owner to decide
Each of these was seen, and follows README.md or NOTES.md, but could hurt someone. Alder is shipped 10.
1. **A lender's word alone clears it, and the borrower can't dispute it.** Alder counts 0, and records a
   loan of 10 to Birch that it never made. Alder is cleared with no flag, and Birch is definite. Denying
   the loan gets 403 for Birch and 409 for an officer, who has to void it. Alder's notice does come back
   once Birch counts 0.
2. **A denied loan can leave its borrower cleared.** Birch borrows 4 from Alder, but names Cedar, which
   denies it. Birch is cleared, and the report has `unconfirmed_loans` 0 and no flag. Only
   `GET /loans?denied=true` shows that Birch says it borrowed from someone. Should the report count those?
3. **A find doesn't cast doubt on the finder's lender.** Cedar borrows 4 from Birch, which has no shipment,
   and finds 3. The contradiction names only Cedar. Birch, its only recorded source, stays cleared, though
   it has dispensed 8 of the product.
4. **A late count from the same day wipes out a find.** Alder, which has dispensed 10 of the product,
   counts 6, and then that morning's count of 0 arrives. The report has 0 found, 10 certainly dispensed
   and no flag. Rule 8 goes by dates alone, so this looks like a correction.
5. **A count can be dated the day before the recall.** At `UTC_OFFSET` +00:00, a recall posted at 01:05
   took Alder's count of 10, dated yesterday. That cleared Birch, which borrowed 4 from Alder today,
   though nothing had been set aside yesterday. The server knows the time zone, and could refuse that date.
6. **A mistyped year drops a loan without a word.** Alder's loan of 4 to Birch, dated a year early, leaves
   Birch cleared. Even the years 0000 and 0026 are accepted.
7. **An unrecorded dispensing can go unnoticed.** Alder lends Birch 4, dispenses 4 of the product and counts
   6. Birch counts 0, and records no dispensing. It's cleared, with no flag and nothing unaccounted for,
   so if its patients got those 4, nobody contacts them.
8. **Any pharmacist can read off another's count.** Alder counts 7. Cedar records a loan of 1,000 from
   Alder, and its own notice then says at most 3.

## 9 January 2027, at eb31925

### What was tried
This looked where the review above didn't, on the built server. The code hasn't changed since, and that
review's bug wasn't tried again.
- Two recalled batches of one product, and loans made after a search. Those found bugs 1 and 2.
- Registers of 12,000 and 20,000 pharmacies, which found bug 3.
- 12,000 small simulated recalls in which pharmacies go on lending and search more than once. Honest counts
  were never flagged, and every real share was within its bounds. Then 8,843 had one count made wrong.
  In the 6,072 that were flagged, the flag named that pharmacy, and the others' bounds still held.
- Data written by three earlier builds (61ce757, de46977 and eab60af), upgraded after a stop and after a
  kill. The loans, filters, bounds, sessions and idempotency keys carried over. The last two of those
  builds refuse the upgraded data, and leave it intact.
- A disk that fills, by a limit on file size. Writes got 507, reads went on, and just the accepted loans
  were there after a kill.
- 300 lists of notices at once in 512 MB, where nine got 503, and notices during 32 reports. Names that
  differ by case, spaces or accents, a changed password, and an `OFFICER_NAME` that's a pharmacist's.

### Bugs
**1. When two batches of a product are recalled, the same cartons account for both, and missing ones go
unnoticed.**

Input: ship Alder 10 of batch B1 and 10 of batch B2 of one product, on 10 December. Alder records one
dispensing of 10, on 20 December. Recall both batches. Alder counts 0 in each.

Right answer: 20 were shipped, 10 dispensed and none found, so 10 are missing, and Alder should be asked
to search again. README.md has a `shortfall` when cartons "weren't found where they have to be, and no
recorded dispensing explains it". Rule 5 has every carton found, certainly dispensed or unaccounted for,
and none counted twice. If all 20 are of one batch, the program does flag a shortfall of 10.

What the program did: each report has `dispensed` 10 to 10, `unaccounted` 0 and no flag. So the officer is
told that 20 cartons certainly went to patients, out of a dispensing of 10. Both of Alder's notices have
`needs_count` false, and say "The records leave none of this batch on your shelf."

A loan is used twice in the same way. Ship Alder 4 of each batch, and have it lend Birch 4, once.
- If Alder counts 0 in each, it's **cleared in both, and has neither notice**, though it received 8 and
  lent only 4. Birch is definite for 4 of each, and there's no flag.
- If Birch counts 4 in each instead, that's 8 from a loan of 4, but there's no contradiction. Both reports
  have `unaccounted` 0, and Alder is cleared in both without having searched.

Each answer is right for its recall taken alone, which is all that the proofs cover. Neither README.md nor
NOTES.md warns of that, and a fault often leads to several batches being recalled together.

**2. A find that passed an earlier search doesn't always have the earlier searcher asked again.**

Input: ship Alder 10, and recall the batch. Alder counts 10, dated 8 January. It records a loan of 4 to
Birch on 9 January, and Birch counts 4 that day. So Alder either gave its delivery note's number without
searching, or lent cartons that it had set aside. (Posting the recall before noon UTC allows both dates.)

Right answer: a contradiction, with `needs_count` true for both. NOTES.md says: "A find that can only have
passed an earlier search is a contradiction that names the finder, and both are asked to search again."

What the program did: the report has 14 found of 10 shipped, and a contradiction of 4 that names Birch.
Alder has `needs_count` false, and is told only "Keep the cartons that you found set aside." Birch, whose
count is right, is asked to search again, and sending 4 again changes nothing. A new count of 6 from Alder
settles it, but nothing asks for one. Had Alder counted 9, it would have been asked. README.md's rule for
`needs_count` gives the program's answer here, so it and NOTES.md disagree.

**3. With many pharmacies, the report on a recall of one shipment takes minutes.**

Input: register 20,000 pharmacies. Ship 10 to one of them, dated 22 days ago, and recall that batch. Record
one dispensing of the product a day at each pharmacy, of 1 to 8 cartons. There are no loans or counts.

Right answer: a report in seconds, since only one pharmacy can have the batch. README.md sets no limit on
pharmacies, and gives 25 s for 450,000 dispensings and 20,000 loans among 2,000.

What the program did: each report below was answered, on a server with nothing else to do.

| Pharmacies | Loans | Dispensings | Audience | A notice | The report |
|-|-|-|-|-|-|
| 20,000 | 0 | 140,000 (a week) | 1 | 0.1 s | 52 s |
| 20,000 | 0 | 420,000 (three weeks) | 1 | 0.4 s | **178 s** |
| 12,000 | 20,000 | 360,000 | 3 | Not tried | 90 s |

### For the owner to decide
Each of these was seen, and follows README.md or NOTES.md, but could hurt someone. Alder is shipped 10.
1. **A late loan can move `since` back without the pharmacy being told.** Birch borrows 2 on 4 January. It's
   asked for its dispensings from then on, has none, and counts 0. Alder, which has dispensed 10, counts 0
   and then records a forgotten loan of 4 to Birch on 15 December. Birch stays cleared, so it's never asked
   about December, and the report has all 10 certainly dispensed by Alder. A count vouches for the
   pharmacy's dispensings, but Birch did just what its notice asked.
2. **A recall whose shipments are all voided looks finished.** The officer voids Alder's shipment of B1, and
   enters it again as `B-1`. The report has `shipped` 0, `unaccounted` 0, `audience` 0 and no flag, and
   Alder's notice is gone. Posting such a recall would get `never_shipped`. Likewise a recall of `B7` clears
   those whose shipments were typed as `B-7` or `B7.`, with no warning.
3. **The quota of dispensings is for life, and for all products together.** At 100 a day it lasts 200 days.
   Cedar has used it up, and borrows 4 from Alder. Its dispensing of those 4 gets 409, but its count of 0 is
   accepted and clears it, so nobody contacts its patients.
4. **A removed officer can still clear a pharmacy.** They sign in with the first password that they chose
   for a borrower's pharmacist, and count 0. Nothing in the report shows who sent a count.
5. **The audience includes pharmacies that can't read a notice.** One with no pharmacist's account has the
   same line in the report as one that hasn't replied yet.
6. **If everyone looks at once, most are turned away.** With README.md's 60,000 dispensings and 20,000
   loans, on four cores, 300 pharmacists who list their notices together wait up to 18 s. Of 2,000, 536
   got theirs, and the rest got 503 or 504.
