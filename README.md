# A Recall Follows the Cartons

An HTTP service that takes a wholesaler's recall to every pharmacy that might hold the batch.
Pharmacies lend each other cartons without noting the batch, so the service follows dated shipments
and loans to put bounds on each one's share. Their counts then tighten everyone else's bounds. A share
includes what the pharmacy dispensed, and its notice says when patients should be contacted.

| Status | Means |
|-|-|
| `definite` | At least one carton of the batch ended up there, or with its patients. |
| `precautionary` | Some may have. |
| `cleared` | The records leave no way. The recall isn't in that pharmacy's list of notices. |

NOTES.md has the finer rules, and the questions that the spec leaves open.

## Running it

Build it with `stet build`, and start it with the first officer's name and password. It listens on
`HOST` and `PORT` (127.0.0.1:8080), and keeps its data in the folder `DATA` (data/).

Set `UTC_OFFSET` to the pharmacies' time zone, written like `+05:30`, from `-12:00` to `+14:00`. It
says which day is today, and is `+00:00` if unset. Any other value, even an empty one, stops the server
from starting. Change it when the clocks change.

    OFFICER_NAME=olive OFFICER_PASSWORD='a long password' tmp/main

In this example, Alder is shipped ten cartons, lends four to Birch and dispenses two.

```sh
api() { curl -s -w '\n' -H "Authorization: Bearer $1" -X "$2" "127.0.0.1:8080$3" ${4:+--json} ${4:+"$4"}; }
field() { sed "s/.*\"$1\":\"\([^\"]*\)\".*/\1/"; }
login() { curl -s 127.0.0.1:8080/login --json "$1" | field token; }

olive=$(login '{"name":"olive","password":"a long password"}')
api $olive POST /products '{"code":"AMOX","name":"Amoxicillin 500 mg"}'
api $olive POST /pharmacies '{"code":"ALDER","name":"Alder Pharmacy"}'
api $olive POST /pharmacies '{"code":"BIRCH","name":"Birch Pharmacy"}'
api $olive POST /pharmacists '{"pharmacy":"ALDER","name":"ann","password":"another password"}'
api $olive POST /shipments '{"product":"AMOX","batch":"B7","pharmacy":"ALDER","date":"2026-11-05","cartons":10}'

ann=$(login '{"name":"ann","password":"another password"}')
api $ann POST /loans '{"product":"AMOX","lender":"ALDER","borrower":"BIRCH","date":"2026-11-06","cartons":4}'
api $ann POST /dispensings '{"product":"AMOX","pharmacy":"ALDER","date":"2026-11-07","cartons":2}'

id=$(api $olive POST /recalls '{"product":"AMOX","batch":"B7","reason":"Wrong label"}' | field id)
api $ann GET /notices        # Definite: 6 to 10 cartons, and patients may have 0 to 2 of them.
api $ann PUT /notices/$id/count "{\"date\":\"$(date +%F)\",\"found\":4}"
api $olive GET /recalls/$id  # Patients were given 2, and the 4 that are unaccounted for are at Birch.
```

## Routes

| Who | Route | Body |
|-|-|-|
| Anyone | `POST /login`, `GET /healthz` | `name`, `password` |
| Signed in | `POST /logout`, `PUT /password` | `old_password`, `new_password` |
| Signed in | `GET /pharmacies`, `GET /products` | |
| Officer | `GET /officers`, `DELETE /officers/:id` | |
| Officer | `POST /pharmacies`, `POST /products` | `code`, `name` |
| Officer | `POST` and `GET /pharmacists`, `DELETE /pharmacists/:id` | `pharmacy`, `name`, `password` |
| Officer | `POST` and `GET /shipments` | `product`, `batch`, `pharmacy`, `date`, `cartons` |
| Officer, or either party | `POST` and `GET /loans` | `product`, `lender`, `borrower`, `date`, `cartons` |
| Officer, or the lender | `POST /loans/:id/confirm`, `POST /loans/:id/deny` | |
| Officer, or that pharmacy | `POST` and `GET /dispensings` | `product`, `pharmacy`, `date`, `cartons` |
| Officer | `POST /shipments/:id/void`, `POST /loans/:id/void`, `POST /dispensings/:id/void` | |
| Officer | `POST` and `GET /recalls`, `GET /recalls/:id` | `product`, `batch`, `reason` |
| Pharmacist | `GET /notices`, `GET /notices/:id` (the recall's id) | |
| Pharmacist | `PUT /notices/:id/count` | `date` of the search, total `found` |

A list has `items` and `next`, and takes `?from=NEXT&limit=50`. **Keep going until `next` is null,**
since a page of notices may be short, or even empty, with more to come. To retry a write safely, send
an `idempotency-key` header.

A loan that its borrower records has `is_confirmed` false until the lender or an officer confirms it.
Until then it can spread a notice, but can't explain a count. `GET /loans?unconfirmed=true` lists just
those that aren't confirmed, denied or void.

A lender that never made such a loan can deny it, as can an officer. That sets `is_denied`, and
confirming it later sets it back. Denying a loan that's already confirmed gets 409 `loan_confirmed`.
`GET /loans?denied=true` lists just those that are denied and not void, for the officer to take up with
their borrowers. **A denied loan still spreads a notice** until an officer voids it.

A notice has an `instruction`, and these fields, which the report also has for each pharmacy:

- `status`, `at_least` and `at_most`: the cartons that ended up there, including those it dispensed.
- `dispensed`: the `at_least` and `at_most` of those that went to its patients.
- `since`: the first date on which it could have had the batch, or null. Its dispensings matter from
  then on, and should be recorded before it sends a count.
- `count` and `needs_count`: its latest count, and whether the recall is waiting for one.

The officer's report, `GET /recalls/:id`, has the cartons `shipped`, `found` and `unaccounted` for,
the number of `unconfirmed_loans` that the recall follows and nobody has denied, and the size of the
`audience`. Its `dispensed` has bounds for the whole batch, which can be tighter than the sum of the
pharmacies', and its `at_least` counts as accounted for. Two more fields are null, or give a number of
`cartons` and the `pharmacies` to ask:

- `contradiction`: more were counted than were shipped, or than could have reached those pharmacies.
- `shortfall`: cartons weren't found where they have to be, and no recorded dispensing explains it.

## What's proved and what's tested

A *history* says how many of each loan's and each dispensing's cartons were of the batch. It's possible
if nobody ever ends a day having lent, dispensed or set aside more than they received, and each trusted
search found all that was left. src/histories.stet defines that from the records alone, and the proofs
are in its terms. Every count is trusted, except those that a shortfall names, and any during a
contradiction. A pharmacy that a contradiction names may also have had its `cartons` from nowhere, up to
its own count. A *share* is what a history leaves with a pharmacy and its patients, up to the larger of
`shipped` and `found`.

**Proved**
- Every possible history gives a pharmacy a share within its bounds, in its notice and in the report.
  Each bound is reached by one, so they're as tight as can be, even in a shortfall or a contradiction.
  The same goes for each pharmacy's `dispensed`, and for the report's.
- No upper bound is more than the larger of `shipped` and `found`. That limit never hides a carton that
  was shipped.
- Counts that fit no history are flagged, as a contradiction or a shortfall.
- Adding an unconfirmed loan to any records changes no flag, narrows no bounds, and never lowers the
  number unaccounted for. A history may use any loan, so notices still follow it.
- Marking one of a recall's unconfirmed loans as denied changes no flag and no bounds.
- Adding a dispensing narrows no bounds, if it leaves the flags' sizes and pharmacies as they were.
- A pharmacy is cleared only if it found none and no possible history leaves it or its patients any.
  Its notice is definite exactly when its lower bound is above 0, which it is if it found any.
- Of the recalls before its `next`, a page of notices leaves out only those in which the pharmacy is
  cleared. Their order, and that following `next` gives each notice once and ends, are only tested.
- The report has a line for every registered pharmacy, and its audience is those that aren't cleared.
  Its `unconfirmed_loans` counts the recall's loans that are neither confirmed nor denied.
  The replies' JSON and the wording of an instruction are only tested.
- A loan made before the lender could have received the batch spreads nothing, and a pharmacy that only
  such loans reach is cleared unless it found some (src/promises.stet). A lender that a contradiction
  names counts as one that could have had the batch since the first shipment or count.
- During a contradiction, no upper bound is lower than it would be if nobody had counted.
- `needs_count` is true exactly while some possible history leaves more on the pharmacy's shelf than it
  has found, or a contradiction names it.
- `since` is exactly the first date on which shipments and loans could have brought the batch, and no
  possible history has the pharmacy dispense any before it.
- A recall's records are its own counts, its batch's shipments, and its product's loans and dispensings
  from the first shipment or count on. None is left out, and none is void. That no loan or dispensing
  is taken twice is only tested.
- The cartons found, certainly dispensed and unaccounted for add up to those shipped, plus a
  contradiction's excess. Those found and certainly dispensed are never more than were shipped, except
  during a contradiction, when none is certainly dispensed.
- No route breaks the rules on who may change each kind of record, removes a shipment, loan, dispensing,
  recall or count, or records a shipment, loan or dispensing for a pharmacy that isn't registered. Each
  write is checked too.
- No route replaces a count with one that has both an earlier date and a lower total, or records a
  loan or a dispensing in another's name.
- No route confirms a loan unless its lender or an officer calls it, confirms a void one, or takes a
  confirmation back.
- No route denies a loan unless its lender or an officer calls it, or denies one that's void or
  confirmed. A loan's type doesn't let it be both denied and confirmed.
- The list of unconfirmed loans has none that's confirmed, denied or void, and the list of denied loans
  has only those that are denied and not void. That each list is complete is only tested.
- A pharmacist's notices are worked out for their own pharmacy, and the loans and dispensings in their
  lists are its own.

All of that is about the records, and takes them to be true. A false count or confirmed loan, or a
record with the wrong date, can clear a pharmacy that has the batch. A dispensing that nobody
recorded can clear one whose patients have it.

The proofs cover calls that return, so they don't rule out a panic or a timeout. They take the word of
the store for its tables and indexes, and of the server library for who is signed in.

**Checked on every call**
- The bounds start from a library's maximum flow, and reroute it. That flow and each rerouting's
  result are checked, and a wrong one fails the request. The proofs about bounds rest on those checks.
- So is the size of the flow that measures an excess. It follows that counts over the number shipped
  are a contradiction of at least the difference, and that the number unaccounted for is between 0 and
  the number shipped.
- A pharmacist's quotas of loans and dispensings are checked on every write.

**Only tested**
- That counts which fit a history of the confirmed loans aren't flagged, which flag the others get, and
  its exact size and pharmacies. So which counts are trusted is only tested. Thirty thousand small
  cases compare all of that, the bounds and `since` with a model that lists every journey of every carton.
- That a dispensing never changes a contradiction, and changes a shortfall only by lessening it.
- That honest counts never clear a pharmacy that still has the batch, even if some loans aren't
  confirmed or some dispensings aren't recorded.
- That a valid request is accepted and saved as it was sent. Drawn records go through the real server,
  and its reports and lists of notices are compared with plain lists of them.
- Who may call each route, and that a pharmacy can't tell what others lent, dispensed or counted unless
  it moves its own notice. NOTES.md says how it can make them move.
- That a date after today at `UTC_OFFSET` is refused, and that a bad offset stops the server.
- That a removed officer is shut out for good, and that one remains when they remove each other at once.
- That accepted records, confirmations and denials survive crashes and power failures.

## Speed

Bounds are worked out on each read. A report gets 5 minutes, and any other read 30 s.

| The product's loans since the batch was shipped | A notice | The report |
|-|-|-|
| 20,000 small ones among 2,000 pharmacies | 0.1 s | 1 s |
| 20,000 among ten pharmacies | 1 s | 2 s |
| The worst 20,000 that were tried, for each column | 4 s | 53 s |
| 100,000 small ones among 2,000 pharmacies | 1 s | 23 s, or about 110 s if few were shipped any |
| 300,000 of those | 5 s | Not tried |
| 400,000 of those | Fails with 507, for want of memory | Not tried |

| Its dispensings, besides 20,000 loans among 2,000 pharmacies | A notice | The report |
|-|-|-|
| 60,000 over 200 days, all of 1 to 8 cartons, with 600 pharmacies shipped the batch | 0.2 s | 4 s |
| The same, once every pharmacy has counted | 0.2 s | 5 s |
| 60,000, with the worst loans that were tried | 0.3 s | 70 to 135 s |
| 450,000 small ones | 0.5 s | 25 s |

A page of notices traces one recall, or as many as have 100,000 records between them.

test/many_dispensings.stet holds the first of those rows to 10 s and 60 s.
slow/any_town.stet times towns of many shapes, and slow/any_archive.stet long lists of recalls. Each
takes minutes, so the gate leaves them out. Run one like this:

    stet build && PROGRAM=$PWD/tmp/main DATA=$(mktemp -d) PORT=8099 URL=http://127.0.0.1:8099 stet run slow/any_town.stet
