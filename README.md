# A Recall Follows the Cartons

This is an HTTP service for a medicine wholesaler that has to recall a batch. It has a notice for every
pharmacy that might have the batch, and shows the wholesaler how many cartons are still missing.

The wholesaler knows where it shipped each batch. But pharmacies lend each other cartons, and dispense them
to patients, without noting the batch number. So the service follows the dates of shipments, loans and
dispensings, and works out the least and the most that can have ended up at each pharmacy. Those are the
*bounds* on its share, which includes what it gave to patients. As pharmacies search their shelves and send
in counts, everyone's bounds tighten, and some pharmacies are cleared.

There are two kinds of user. An *officer* works for the wholesaler, records its shipments and posts recalls.
A *pharmacist* works at one pharmacy, records its loans and dispensings, and replies to its notices.

## Starting the server

Build it, and start it with the first officer's name and password.

    stet build
    OFFICER_NAME=olive OFFICER_PASSWORD='a long password' tmp/main

It listens on `HOST` and `PORT`, which default to 127.0.0.1 and 8080. It keeps its data in the folder that
`DATA` names, or else in data/.

Set `UTC_OFFSET` to the pharmacies' time zone, written like `+05:30`, from `-12:00` to `+14:00`. It says
which day is today, and is `+00:00` if unset. Any other value, even an empty one, stops the server from
starting. Change it when the clocks change.

## A recall from start to end

With a new server running, paste these steps into another shell, in order.

**1. The officer sets things up.** Olive signs in, and registers a product, two pharmacies and a pharmacist
at each.

```sh
api() { curl -s -w '\n' -H "Authorization: Bearer $1" -X "$2" "127.0.0.1:8080$3" ${4:+--json} ${4:+"$4"}; }
field() { sed "s/.*\"$1\":\"\([^\"]*\)\".*/\1/"; }
login() { curl -s 127.0.0.1:8080/login --json "$1" | field token; }

olive=$(login '{"name":"olive","password":"a long password"}')
api $olive POST /products '{"code":"AMOX","name":"Amoxicillin 500 mg"}'
api $olive POST /pharmacies '{"code":"ALDER","name":"Alder Pharmacy"}'
api $olive POST /pharmacies '{"code":"BIRCH","name":"Birch Pharmacy"}'
api $olive POST /pharmacists '{"pharmacy":"ALDER","name":"ann","password":"another password"}'
api $olive POST /pharmacists '{"pharmacy":"BIRCH","name":"bo","password":"a third password"}'
ann=$(login '{"name":"ann","password":"another password"}')
bo=$(login '{"name":"bo","password":"a third password"}')
```

**2. Everyone records what moves.** Alder is shipped ten cartons of batch B7. It lends four cartons of the
product to Birch, and dispenses two.

```sh
api $olive POST /shipments '{"product":"AMOX","batch":"B7","pharmacy":"ALDER","date":"2026-11-05","cartons":10}'
api $ann POST /loans '{"product":"AMOX","lender":"ALDER","borrower":"BIRCH","date":"2026-11-06","cartons":4}'
api $ann POST /dispensings '{"product":"AMOX","pharmacy":"ALDER","date":"2026-11-07","cartons":2}'
```

**3. The officer posts the recall, and pharmacists fetch their notices.** Nothing is sent to them unasked.
Alder's notice is definite, for 6 to 10 cartons, of which its patients may have 0 to 2. Birch's is
precautionary, for 0 to 4.

```sh
id=$(api $olive POST /recalls '{"product":"AMOX","batch":"B7","reason":"Wrong label"}' | field id)
api $ann GET /notices
api $bo GET /notices
```

**4. Pharmacists search, and reply with a count.** Alder finds four. So the two that it dispensed and the
four that it lent were all of the batch, and Birch's notice becomes definite. The officer's report has four
cartons unaccounted for.

```sh
api $ann PUT /notices/$id/count "{\"date\":\"$(date -u +%F)\",\"found\":4}"
api $bo GET /notices/$id
api $olive GET /recalls/$id
```

**5. The officer follows the report until nothing is missing.** Birch finds its four. The report now has 8
found, 2 dispensed and 0 unaccounted for. It has no flag, and nobody needs to count again. Alder's notice
tells it to contact its patients.

```sh
api $bo PUT /notices/$id/count "{\"date\":\"$(date -u +%F)\",\"found\":4}"
api $olive GET /recalls/$id
api $ann GET /notices/$id
```

There's no step that closes a recall. It follows any record that's added or voided later, so a cleared
pharmacy can get its notice back.

## Reading a notice

A notice has an `instruction`, which tells the pharmacist in words what to do, and whether patients should
be contacted. It also has one of three statuses.

| `status` | What it means |
|-|-|
| `definite` | At least one carton of the batch ended up there, or with its patients. |
| `precautionary` | Some cartons may have. |
| `cleared` | The records leave no way for that, so the recall isn't in the pharmacy's list of notices. |

Its other fields give the details.

- `at_least` and `at_most` are the bounds on the pharmacy's share, including what it dispensed.
- `dispensed` has the `at_least` and `at_most` of the cartons that went to its patients.
- `since` is the first date on which it could have had the batch, or null.
- `count` is its latest count, and `needs_count` says whether the recall is waiting for one.

Before it asks for a count, an instruction asks for the pharmacy's dispensings from the batch's first
shipment to anyone, or from `since` if that's earlier. They're then on record if a forgotten loan turns up.

## Reading the report

The officer's report has a line for each registered pharmacy, with the same status and fields as its notice.
It also has these totals.

- `shipped`, `found` and `unaccounted` are numbers of cartons.
- `dispensed` has bounds for the whole batch, which can be tighter than the sum of the pharmacies'. Its
  `at_least` counts as accounted for.
- `audience` is the number of pharmacies that aren't cleared.
- `unconfirmed_loans` is the number of the recall's loans that nobody has confirmed or denied.

Two *flags* say that the counts don't fit the records. Each is null, or gives a number of `cartons` and the
`pharmacies` to ask.

- A `contradiction` means that more were counted than were shipped, or than could have reached those
  pharmacies.
- A `shortfall` means that cartons weren't found where they have to be, and no recorded dispensing explains
  it.

A contradiction hides any shortfall, so one may appear once the contradiction is settled.

## Confirming and correcting records

A loan that its borrower records has `is_confirmed` false until the lender or an officer confirms it. Until
then it can spread a notice, but can't explain a count. `GET /loans?unconfirmed=true` lists the loans that
are waiting for an answer, which are those that aren't confirmed, denied or void.

A lender that never made such a loan can deny it, as can an officer. That sets `is_denied`, and confirming it
later sets it back. **A denied loan still spreads a notice** until an officer voids it.
`GET /loans?denied=true` lists those that are denied and not void, for the officer to take up with their
borrowers. Denying a loan that's already confirmed gets 409 `loan_confirmed`.

To correct a shipment, a loan or a dispensing, an officer voids it, and it's entered again. A void record
stays in its list, marked `is_void`, and counts for nothing. To correct a count, the pharmacist sends
another. A count is the pharmacy's total so far, and replaces its last one.

## Several recalled batches of one product

Each recall is traced alone, so one loan or dispensing could explain a count in each. The *cross-check*
looks for that. It takes a pharmacy's counts of one date in two or more of a product's recalls. A count is
*under* if it's below that batch's shipments to it before that date, and *over* if it's above those through
that date. The cross-check uses confirmed loans, and dispensings, from those batches' first shipment through
that date.

- If its counts are under by more, in all, than it lent and dispensed, the difference is a shortfall.
- If they're over by more, in all, than it borrowed, the difference is a contradiction.

Each recall whose count is under (or over) shows that difference, up to the amount by which its count is,
and names the pharmacy. Several pharmacies' amounts add up. If the recall has that flag already, the names
are joined and the larger size stands. A shortfall is at most `shipped` less `found`, and is null if that's 0.

## Routes

| Who | Route | Body |
|-|-|-|
| Anyone | `POST /login`, `GET /healthz` | `name`, `password` |
| Signed in | `POST /logout`, `PUT /password` | `old_password`, `new_password` |
| Signed in | `GET /pharmacies`, `GET /products` | |
| Officer | `GET /officers`, `DELETE /officers/:id` | |
| Officer | `POST /pharmacies`, `POST /products` | `code`, `name` |
| Officer | `POST` and `GET /pharmacists`, `DELETE /pharmacists/:id` | `pharmacy`, `name`, `password` |
| Officer | `POST` and `GET /shipments` | `product`, `batch`, `pharmacy`, `date`, `cartons` |
| Officer, or either party | `POST` and `GET /loans` | `product`, `lender`, `borrower`, `date`, `cartons` |
| Officer, or the lender | `POST /loans/:id/confirm`, `POST /loans/:id/deny` | |
| Officer, or that pharmacy | `POST` and `GET /dispensings` | `product`, `pharmacy`, `date`, `cartons` |
| Officer | `POST /shipments/:id/void`, `POST /loans/:id/void`, `POST /dispensings/:id/void` | |
| Officer | `POST` and `GET /recalls`, `GET /recalls/:id` | `product`, `batch`, `reason` |
| Pharmacist | `GET /notices`, `GET /notices/:id` (the recall's id) | |
| Pharmacist | `PUT /notices/:id/count` | `date` of the search, total `found` |

A list has `items` and `next`, and takes `?from=NEXT&limit=50`. **Keep going until `next` is null,** since a
page of notices may be short, or even empty, with more to come. That page also has `too_large`, which is
usually empty, and is explained under Limits. To retry a write safely, send an `idempotency-key` header.

NOTES.md has the finer rules.

## Limits

### What the records can't show

- **The service takes the records to be true.** A false count or confirmed loan, or a wrong date, batch
  number or lender, can clear a pharmacy that has the batch. A dispensing that nobody recorded can clear one
  whose patients have it.
- **An earlier shipment may be entered late.** A pharmacy that has counted isn't asked again for its
  dispensings on the days that this adds, and may stay cleared.
- **A recall whose shipments are all void looks finished.** Its report has nothing shipped, nothing
  unaccounted for and no flag. So after voiding a shipment, take care to enter the same batch number again.
- **The report doesn't show who sent a count, or that a pharmacy has no account.** One that can't read its
  notice looks like one that hasn't replied yet.

### What the cross-check misses

The same cartons can still account for two batches in these cases.

- The counts have different dates, or some are still to come. Recounting one batch on a later day takes it
  out of the cross-check, so have a pharmacy count all of the batches each time.
- The pharmacy borrowed the missing cartons, since only shipments make a count under. Nor does the
  cross-check follow cartons along a chain of loans.
- A loan or a dispensing came before one of the batches arrived, but after the first shipment of any.

It can't tell which batch is miscounted, so several recalls may show the same missing cartons. Where it
raises no flag, each recall's bounds are still those of that batch alone.

### Sizes and quotas

- A batch, a loan, a dispensing or a count has at most 1,000,000,000 cartons.
- A code is 1 to 40 capital letters, digits or hyphens, and a list's `limit` is from 1 to 200.
- A pharmacist's account can record 20,000 loans in its life, and 20,000 dispensings in each calendar month
  (UTC), including any that are then voided. Any more get 409.
- **A pharmacist who has used up either quota can still send a count,** which may clear their pharmacy. So
  an officer or another account has to record what was refused.

### Large recalls and busy times

- Bounds are worked out on each read. A report gets 5 minutes, a page of notices gets one, and any other
  read gets 30 s. Each may use up to 1 GiB to trace a recall.
- A page of notices traces one recall, or as many as have 100,000 records between them. A recall's records
  are its shipments and counts, and its product's loans and dispensings since the first of those, leaving
  out void ones.
- **A recall can be too large for the list of notices.** That happens once it has more than 1,000,000
  records. It also happens if it takes over 20 s of computing or runs out of memory, as it can with a great
  many loans. The page then has its `recall` in `too_large`, and the list goes on. **The pharmacy isn't
  cleared in such a recall.** Its own notice and its report are still attempted, and get 504 or 507 if they
  can't be worked out.
- **A report can be slow with 20,000 pharmacies,** even if few of them have the batch.
- **When hundreds of pharmacists list their notices at once, many get 503,** and have to retry.

## What's proved and what's tested

What's *proved* holds for every input, and `stet prove` shows it. What's *only tested* holds in the cases that
`stet test` tries.

The records don't say which cartons were of the batch, so the proofs cover every way it could have gone.
src/histories.stet defines these terms:

- A *history* says how many of each loan's and each dispensing's cartons were of the batch.
- It's *possible* if nobody ends a day having lent, dispensed or set aside more than they received, and
  each trusted search found all that was left from earlier days.
- A count is *trusted* unless a shortfall names it, or there's a contradiction. During a contradiction,
  found cartons aren't taken to be set aside. A pharmacy that it names may also have had the
  contradiction's `cartons` from nowhere, up to its own count, since the first shipment or count.
- A *share* is what a history leaves with a pharmacy and its patients. It's never less than the pharmacy
  found, or more than the larger of `shipped` and `found`.

All of the proofs have these limits:

- **They take the records to be true.** Limits, above, says what can happen if they aren't.
- **They're about one recall at a time,** and take what the cross-check found as given.
- **Which counts are trusted is only tested.** The bounds are proved for whichever flag the report shows.
- **They don't promise an answer.** A request can still panic, time out or run out of memory.
- They rely on the store for its tables and indexes, and on the server library for who is signed in.

**Proved of the bounds**
- Every possible history gives a pharmacy a share within its bounds, in its notice and in the report.
  Each bound is reached by some history, so none could be tighter. The same goes for each pharmacy's
  `dispensed`, and for the report's.
- Tracing first adds up a pharmacy's dispensings between one arrival or search and the next. That changes
  no bounds. That it changes no flag is only tested.
- A pharmacy is cleared only if it found none and no possible history leaves it or its patients any.
  Its notice is definite exactly when its lower bound is above 0, as it is if it found any.
- A loan made before the lender could have received the batch spreads nothing. A pharmacy that only
  such loans reach is cleared, unless it found some.
- No upper bound is more than the larger of `shipped` and `found`. That limit never hides a carton that
  was shipped.
- During a contradiction, no upper bound is lower than it would be if nobody had counted.
- Adding an unconfirmed loan changes no flag, narrows no bounds, and never lowers the number
  unaccounted for. Notices still follow it. That the cross-check ignores it is only tested.
- Whether an unconfirmed loan is marked as denied makes no difference to any flag or bound.
- Adding a dispensing narrows no bounds, as long as the flags stay just as they were.

**Proved of notices and the report**
- A recall uses its own counts, its batch's shipments, and its product's loans and dispensings from the
  first shipment or count on. It leaves out just the void ones. That no loan or dispensing is used twice
  is only tested.
- `needs_count` is true exactly while some possible history leaves more on the pharmacy's shelf than it
  has found, or a contradiction names it, or there's a contradiction and it found some and lent the
  product on a later day.
- `since` is the first date on which shipments, loans or a contradiction could have brought the batch.
  No possible history has the pharmacy dispense any before it.
- A page of notices skips a recall only if the pharmacy is cleared in it. Any other is in `items` or
  `too_large`. Which of the two, the order, and that following `next` gives each once and ends, are only
  tested.
- The report has a line for every registered pharmacy, and its audience is those that aren't cleared.
  Its `unconfirmed_loans` counts the recall's loans that are neither confirmed nor denied.
- The cartons found, certainly dispensed and unaccounted for add up to those shipped, plus any
  contradiction's `cartons`. Without a contradiction, those found and certainly dispensed are never more
  than were shipped. With one, none is certainly dispensed.

**Proved of who may do what**
- Only an officer registers a pharmacy or a product, says where a pharmacist works, records a shipment
  or posts a recall.
- Only an officer or a pharmacy that took part records a loan or a dispensing, and never in another's
  name. A shipment, loan or dispensing is recorded only for registered pharmacies.
- No shipment, loan, dispensing, recall or count is ever removed.
- Only an officer voids a record, and only the lender or an officer confirms or denies a loan. That
  confirming or denying leaves the rest of the loan alone, and so can't void or alter it, is only tested.
- Nobody confirms or denies a loan once it's void, or takes a confirmation back. No loan is both denied
  and confirmed.
- Only a pharmacy's own pharmacists give its count. It's never replaced by one that has both an earlier
  date and a lower total, but a lower count from the same day or later may replace it.
- A pharmacist's notices are worked out for their own pharmacy, and their lists have only its own loans
  and dispensings.
- The list of unconfirmed loans has none that's confirmed, denied or void. The list of denied loans has
  only those that are denied and not void. That each list is complete is only tested.

**Checked on every call**

If one of these checks fails, so does the request.
- The search that finds the bounds isn't proved, so its answers are checked. The proofs about bounds
  rest on that. So does the rule that counts which fit no history are flagged, as a contradiction or a
  shortfall.
- A contradiction's size is checked against `shipped` and `found`. It follows that counts over the number
  shipped are a contradiction of at least the difference, and that the number unaccounted for is between
  0 and the number shipped.
- Each write is checked against a pharmacist's quota of loans and monthly quota of dispensings, and again
  against the rules above on who may change a record.

**Only tested**
- Counts that fit a history of the confirmed loans aren't flagged. The others get the right flag, with its
  exact size and pharmacies. Thirty thousand small cases compare all of that, the bounds and `since` with a
  model that lists every journey of every carton.
- The cross-check gives the flags described above, and ignores unconfirmed and void loans. It never flags
  true counts, and a product's only recall keeps its own flags.
- The list reaches a pharmacy's other notices, however one recall grows.
- The replies have the right JSON, and an instruction has the right words. The dispensings that it asks for
  are enough, whichever loans are recorded later.
- Every pharmacy whose next count could end a contradiction is asked for one.
- A dispensing never changes a contradiction, and changes a shortfall only by lessening it.
- Honest counts never clear a pharmacy that still has the batch, even if some loans aren't confirmed or some
  dispensings aren't recorded.
- A valid request is accepted and saved as it was sent. Random records go through the real server, and its
  reports and lists of notices are compared with plain lists of them.
- Each route refuses those who may not call it. A pharmacy can't tell what others lent, dispensed or counted
  unless that moves its own notice, and NOTES.md says how it can make that happen.
- A date after today at `UTC_OFFSET` is refused, and a bad offset stops the server.
- A removed officer is shut out for good, and one remains when they remove each other at once.
- Accepted records, confirmations and denials survive crashes and power failures.

## Speed

These times were measured on the built server.

| The product's loans since the batch was shipped | A notice | The report |
|-|-|-|
| 20,000 small ones among 2,000 pharmacies | 0.1 s | 1 s |
| 20,000 among ten pharmacies | 1 s | 2 s |
| The worst 20,000 that were tried, for each column | 4 s | 53 s |
| 100,000 small ones among 2,000 pharmacies | 1 s | 23 s, or about 110 s if few were shipped any |
| 300,000 of those | 5 s | Not tried |
| 600,000 of those, over 55 years | Too large for the list | Not tried |
| 250,000 among ten pharmacies | Too large for the list | Not tried |

| Its dispensings, besides 20,000 loans among 2,000 pharmacies | A notice | The report |
|-|-|-|
| 60,000 over 200 days, all of 1 to 8 cartons, with 600 pharmacies shipped the batch | 0.1 s | 2 s |
| The same, once every pharmacy has counted | 0.2 s | 5 s |
| 60,000, with the worst loans that were tried | 0.3 s | 70 to 135 s |
| 730,000 small ones over a year, with no loans | 0.5 s | 0.6 s |
| 1,200,000 small ones, which is too many for the list | 2 s | 20 s |

The cross-check adds about 1.5 s to a page of 50 notices if 200 pharmacies each count 100 batches short on
one date.

test/many_dispensings.stet holds the second table's first row to 10 s and 60 s, and
test/year_of_dispensings.stet does the same for a year of daily dispensings. Three more scripts take minutes
each, so `stet test --scripts` leaves them out. slow/any_town.stet times towns of many shapes,
slow/any_archive.stet times long lists of recalls, and slow/oversized_recalls.stet times lists with recalls
that are too large. Run one like this:

    stet build && PROGRAM=$PWD/tmp/main DATA=$(mktemp -d) PORT=8099 URL=http://127.0.0.1:8099 stet run slow/any_town.stet
