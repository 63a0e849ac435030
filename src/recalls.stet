// The officer's routes: posting a recall, and seeing where it stands.
import error
import format
import json { Json }
import server/http { Created, Reply, Request, Response, Staff }
import server/verbs { Verbs }
import ./fields { BatchNumber, Code, Reason }
import ./gathering
import ./histories
import ./paging { Page, Wanted }
import ./standing { Standing }
import ./state { Batch, database, Recall, State }
import ./tracing { Share, Trace }
import ./tracing_limits
import ./verdicts { Mismatch }

pub fn add_routes(edit router: http.Router<Text>) {
  router.write("POST /recalls", post)
  router.read("GET /recalls", list)
  router.with(tracing_limits.for_report, group => group.read("GET /recalls/:id", show))
}

pub data RecallView {
  id: Text,
  product: Text,
  product_name: Text,
  batch: Text,
  reason: Text,
  posted_at: Moment,
}

pub RecallView is Json

pub fn view(state: State, id: Str, recall: Recall) -> RecallView {
  product = state.products.get(recall.batch.product) else panic("a product is never removed")
  RecallView {
    id,
    product: recall.batch.product,
    product_name: product.name,
    batch: recall.batch.number,
    reason: recall.reason,
    posted_at: recall.posted_at,
  }
}

data NewRecall is Json { product: Code, batch: BatchNumber, reason: Reason }

fn post(officer: Staff<Text>, request: Request, new: NewRecall) -> Response {
  database.write(request, officer, (state, tx) => {
    state.check_product(new.product)
    recall = Recall { batch: Batch(new.product, new.batch), reason: new.reason, posted_at: tx.now }
    id = tx.new_id()
    if state.recalls.has_conflict(id, recall) {
      fail error.conflict("that batch is already recalled", code: "already_recalled")
    }

    // A recall of a mistyped batch would look as if it had cleared every pharmacy.
    if state.cartons_shipped(recall.batch) == 0 {
      fail error.conflict("no shipment of that batch is recorded", code: "never_shipped")
    }

    state.recalls.insert(id, recall)
    Created(view(state, id, recall)).respond()
  })
}

fn list(_: Staff<Text>, request: Request, wanted: Wanted) -> Page<RecallView> {
  database.read(request, state => {
    rows = state.recalls.all().reversed()
    paging.reply(rows.page(wanted.from, wanted.limit, (id, recall) => view(state, id, recall)))
  })
}

data Report {
  recall: RecallView,
  shipped: Int,
  found: Int,
  dispensed: Share,
  unaccounted: Int,
  contradiction: MismatchView?,
  shortfall: MismatchView?,
  unanswered_loans: Int,
  audience: Int,  // How many pharmacies have a notice.
  pharmacies: List<ReportLine>,
}

Report is Json {
  writes_null = true
  unanswered_loans as "unconfirmed_loans"
}

data MismatchView is Json { cartons: Int, pharmacies: List<Text> }
data ReportLine is Json { code: Text, name: Text, standing: format.Flat<Standing> }

fn MismatchView.new(mismatch: Mismatch) -> MismatchView {
  MismatchView { cartons: mismatch.cartons, pharmacies: mismatch.pharmacies.keys().sorted() }
}

fn show(_: Staff<Text>, request: Request, id: Str) -> Report {
  database.read(request, state => report(state, id, error.found(state.recalls.get(id))))
}

fn report(state: State, id: Str, recall: Recall) -> Report {
  spec known = gathering.records_of(state, id, recall)
  spec verdict = gathering.verdict_of(state, id, recall)

  // Every registered pharmacy has a line, and each line has that pharmacy's bounds.
  claim every code: Text {
    if state.pharmacies.row(code) is not none { result.pharmacies.any(line => line.code == code) }
  }

  claim every line in result.pharmacies { line.standing.value.is_right(known, verdict, line.code) }

  // No pharmacy is told that it may have more than anyone has shipped or found.
  claim every line in result.pharmacies {
    max(line.standing.value.at_most, line.standing.value.dispensed.at_most)
      <= max(result.shipped, result.found)
  }

  claim histories.are_bounds(
    known, verdict, :all_patients, result.dispensed.at_least, result.dispensed.at_most,
  )
  claim result.dispensed.at_most <= max(result.shipped, result.found)

  claim result.audience == result.pharmacies.count(line => line.standing.value.at_most > 0)

  // The totals are those of the records, and a flag is up whenever some count isn't trusted.
  claim result.shipped == known.shipments.sum(shipment => Int(shipment.cartons))
  claim result.found == known.counts.values().sum(count => Int(count.found))
  claim result.unanswered_loans
    == known.loans.count(loan => not loan.is_confirmed and not loan.is_denied)
  claim result.contradiction?.cartons
    == if verdict is :contradiction(excess) { some(excess.cartons) } else { none }
  claim result.shortfall?.cartons
    == if verdict is :shortfall(short) { some(short.cartons) } else { none }
  claim if result.found > result.shipped { result.contradiction is not none }
  claim result.found + result.dispensed.at_least + result.unaccounted
    == result.shipped + (result.contradiction?.cartons else 0)

  // However wrong the counts are, they can't account for more than was shipped or than was found.
  claim max(result.shipped - result.found, 0)
    <= result.dispensed.at_least + result.unaccounted
    <= result.shipped

  // No carton is both found and dispensed.
  claim result.unaccounted >= 0
  claim if result.contradiction is some(excess) { excess.cartons > 0 }

  traced = gathering.trace_of(state, id, recall)
  var pharmacies = List<ReportLine>()
  registered = state.pharmacies.all().to_list()
  for done, (code, pharmacy) in registered {
    invariant pharmacies.size == done
      and every i in 0..done { pharmacies[i].code == registered[i].0 }

    pharmacies.push(ReportLine {
      code,
      name: pharmacy.name,
      standing: format.Flat(Standing(traced, code)),
    })
  }

  Report {
    recall: view(state, id, recall),
    shipped: traced.shipped,
    found: traced.found,
    dispensed: traced.share_at(:all_patients),
    unaccounted: traced.unaccounted(),
    contradiction: if traced.verdict is :contradiction(excess) {
      MismatchView(excess)
    } else {
      none
    },
    shortfall: if traced.verdict is :shortfall(short) { MismatchView(short) } else { none },
    unanswered_loans: traced.records.unanswered_loans(),
    audience: pharmacies.count(line => line.standing.value.status is not :cleared),
    pharmacies,
  }
}
