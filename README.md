# A Recall Follows the Cartons

An HTTP service that takes a wholesaler's recall to every pharmacy that might hold the batch.
Pharmacies lend each other cartons without noting the batch, so the service follows dated shipments
and loans to put bounds on each one's share. Their counts then tighten everyone else's bounds.

| Status | Means |
|-|-|
| `definite` | At least one carton of the batch ended up there. |
| `precautionary` | Some may have. |
| `cleared` | The records leave no way. The recall isn't in that pharmacy's list of notices. |

NOTES.md has the finer rules, and the questions that the spec leaves open.

## Running it

Build it with `stet build`, and start it with the first officer's name and password. It listens on
`HOST` and `PORT` (127.0.0.1:8080), and keeps its data in the folder `DATA` (data/).

    OFFICER_NAME=olive OFFICER_PASSWORD='a long password' tmp/main

In this example, Alder is shipped ten cartons and lends four to Birch.

```sh
api() { curl -s -w '\n' -H "Authorization: Bearer $1" -X "$2" "127.0.0.1:8080$3" ${4:+--json} ${4:+"$4"}; }
field() { sed "s/.*\"$1\":\"\([^\"]*\)\".*/\1/"; }
login() { curl -s 127.0.0.1:8080/login --json "$1" | field token; }

olive=$(login '{"name":"olive","password":"a long password"}')
api $olive POST /products '{"code":"AMOX","name":"Amoxicillin 500 mg"}'
api $olive POST /pharmacies '{"code":"ALDER","name":"Alder Pharmacy"}'
api $olive POST /pharmacies '{"code":"BIRCH","name":"Birch Pharmacy"}'
api $olive POST /pharmacists '{"pharmacy":"ALDER","name":"ann","password":"another password"}'
api $olive POST /shipments '{"product":"AMOX","batch":"B7","pharmacy":"ALDER","date":"2026-11-05","cartons":10}'

ann=$(login '{"name":"ann","password":"another password"}')
api $ann POST /loans '{"product":"AMOX","lender":"ALDER","borrower":"BIRCH","date":"2026-11-06","cartons":4}'

id=$(api $olive POST /recalls '{"product":"AMOX","batch":"B7","reason":"Wrong label"}' | field id)
api $ann GET /notices        # Definite: 6 to 10 cartons.
api $ann PUT /notices/$id/count "{\"date\":\"$(date +%F)\",\"found\":7}"
api $olive GET /recalls/$id  # 3 are unaccounted for, and Birch's notice is now definite.
```

## Routes

| Who | Route | Body |
|-|-|-|
| Anyone | `POST /login`, `GET /healthz` | `name`, `password` |
| Signed in | `POST /logout`, `PUT /password` | `old_password`, `new_password` |
| Signed in | `GET /pharmacies`, `GET /products` | |
| Officer | `POST /pharmacies`, `POST /products` | `code`, `name` |
| Officer | `POST` and `GET /pharmacists`, `DELETE /pharmacists/:id` | `pharmacy`, `name`, `password` |
| Officer | `POST` and `GET /shipments` | `product`, `batch`, `pharmacy`, `date`, `cartons` |
| Officer, or either party | `POST` and `GET /loans` | `product`, `lender`, `borrower`, `date`, `cartons` |
| Officer | `POST /shipments/:id/void`, `POST /loans/:id/void` | |
| Officer | `POST` and `GET /recalls`, `GET /recalls/:id` | `product`, `batch`, `reason` |
| Pharmacist | `GET /notices`, `GET /notices/:id` (the recall's id) | |
| Pharmacist | `PUT /notices/:id/count` | `date` of the search, total `found` |

A list has `items` and `next`, and takes `?from=NEXT&limit=50`. To retry a write safely, send an
`idempotency-key` header.

The officer's report, `GET /recalls/:id`, has the cartons `shipped`, `found` and `unaccounted` for,
and the size of the `audience`. For each pharmacy it has `status`, `at_least`, `at_most`, `count` and
`needs_count`. Two more fields are null, or give a number of `cartons` and the `pharmacies` to ask:

- `contradiction`: more were counted than were shipped, or than could have reached those pharmacies.
- `shortfall`: cartons weren't found where they have to be, perhaps because they were dispensed.

## What's proved and what's tested

The records become a network of the ways that cartons can move (src/network.stet), and the bounds
are read from it (src/flows.stet and src/tracing.stet).

**Proved**
- However the cartons moved through that network, no pharmacy ends up outside its bounds. During a
  contradiction, that covers just the upper bound. Building the network is only tested.
- A pharmacy is cleared exactly when its upper bound is 0, and its notice is definite exactly when its
  lower bound is above 0. One that found any is always definite.
- A pharmacy is asked for a count for as long as its upper bound is more than it has found.
- A report whose counts exceed the number shipped flags a contradiction.
- The cartons found and unaccounted for add up to those shipped, plus a contradiction's excess.

**Only tested**
- That the bounds are as tight as can be, and that an early loan spreads nothing. Thousands of small
  cases are compared with a model that lists every journey of every carton.
- That honest counts never clear a pharmacy that has the batch, even if some was dispensed, and that
  contradictory counts clear nobody.
- Finding a recall's records, listing notices, and the size and causes of a contradiction or shortfall.
- Who can read what, and that accepted records survive crashes and power failures.

**Checked on every write:** who may change each kind of record, and that no shipment, loan, recall or
count is removed.

With 2,000 pharmacies and 20,000 random loans of the recalled product, a notice took 40 ms and the
report 0.3 to 4 s. The same loans among only ten pharmacies took 0.9 s and 8 s. A read gets 30 s.
