// The routes for loans between pharmacies.
import error
import json { Json }
import time { Date }
import server/http { Created, Reply, Request, Response, SignedIn, Staff }
import server/store
import server/verbs { Verbs }
import ./access
import ./calendar
import ./fields { Code }
import ./paging { Page, Wanted }
import ./records { Cartons, Loan }
import ./state { database, LoanRow, officer_role, State }

pub fn add_routes(edit router: http.Router<Text>) {
  router.write("POST /loans", record)
  router.read("GET /loans", list)
  router.write("POST /loans/:id/confirm", confirm)
  router.write("POST /loans/:id/deny", deny)
  router.write("POST /loans/:id/void", void)
}

data NewLoan is Json { product: Code, lender: Code, borrower: Code, date: Date, cartons: Cartons }

data LoanView is Json {
  id: Text,
  product: Text,
  lender: Text,
  borrower: Text,
  date: Date,
  cartons: Int,
  is_confirmed: Bool,
  is_denied: Bool,
  is_void: Bool,
}

fn view(id: Str, row: LoanRow) -> LoanView {
  Loan { lender, borrower, date, cartons, is_confirmed, is_denied } = row.loan
  LoanView {
    id,
    product: row.product,
    lender,
    borrower,
    date,
    cartons,
    is_confirmed,
    is_denied,
    is_void: row.is_void,
  }
}

fn record(caller: SignedIn<Text>, request: Request, new: NewLoan) -> Response {
  database.write(request, caller, (state, tx) => {
    viewer = access.viewer(state, tx.user_id, tx.role)
    loan = Loan {
      lender: new.lender,
      borrower: new.borrower,
      date: new.date,
      cartons: new.cartons,
      is_confirmed: viewer.speaks_for(new.lender),
    }

    viewer.check_may_record(loan)
    state.check_product(new.product)
    state.check_pharmacy("lender", loan.lender)
    state.check_pharmacy("borrower", loan.borrower)
    calendar.check_not_future(loan.date, tx.now)
    if loan.lender == loan.borrower {
      fail error.with_field(error.bad_request("can't be the lender"), "borrower")
    }

    id = tx.new_id()
    row = LoanRow { product: new.product, loan, recorded_by: tx.user_id }
    state.loans.insert(id, row)
    Created(view(id, row)).respond()
  })
}

data Filter { unanswered: Bool = false, denied: Bool = false }
Filter is http.Query { unanswered as "unconfirmed" }

fn list(
  caller: SignedIn<Text>,
  request: Request,
  wanted: Wanted,
  filter: Filter,
) -> Page<LoanView> {
  database.read(request, state => visible_to(state, caller.id, caller.role, wanted, filter))
}

fn visible_to(
  state: State,
  user_id: Str,
  role: Int,
  wanted: Wanted,
  filter: Filter,
) -> Page<LoanView> {
  // A pharmacist is shown only the loans that their own pharmacy made or took.
  claim if succeeds and role < officer_role {
    state.pharmacists.row(user_id) is some(pharmacist) and every item in result.items {
      pharmacist.pharmacy == item.lender or pharmacist.pharmacy == item.borrower
    }
  }

  claim if succeeds and filter.unanswered {
    every item in result.items {
      not item.is_confirmed and not item.is_denied and not item.is_void
    }
  }

  claim if succeeds and filter.denied {
    every item in result.items { item.is_denied and not item.is_void }
  }

  claim if succeeds {
    every item in result.items { not (item.is_confirmed and item.is_denied) }
  }

  viewer = access.viewer(state, user_id, role)
  if filter.unanswered and filter.denied { return Page { items: [], next: none } }

  rows = match viewer {
    :officer if filter.unanswered => state.loans.all_with_key(it => it.awaits_confirmation, true)
    :officer if filter.denied => state.loans.all_with_key(it => it.denied, true)
    :officer => return newest_first(state.loans.all(), wanted)  // A table's walk has its own type.
    :pharmacist(code) if filter.unanswered =>
      state.loans.all_with_key(it => it.awaiting_party, code)
    :pharmacist(code) if filter.denied => state.loans.all_with_key(it => it.denied_party, code)
    :pharmacist(code) => state.loans.all_with_key(it => it.party, code)
  }

  newest_first(rows, wanted)
}

inline fn newest_first<By: store.Order<Text, LoanRow, store.InMemory>>(
  take rows: store.Iter<Text, LoanRow, store.InMemory, By>,
  wanted: Wanted,
) -> Page<LoanView> {
  paging.reply(rows.reversed().page(wanted.from, wanted.limit, (id, row) => view(id, row)))
}

// Fails unless this user may confirm or deny the loan.
fn loan_to_answer(state: State, user_id: Str, role: Int, id: Str) -> LoanRow {
  row = error.found(state.loans.get(id))
  access.viewer(state, user_id, role).check_may_confirm_or_deny(row.loan)
  if row.is_void { fail error.conflict("that loan is void", code: "loan_void") }
  row
}

fn confirm(caller: SignedIn<Text>, request: Request, id: Str) -> Response {
  database.write(request, caller, (state, tx) => {
    row = loan_to_answer(state, tx.user_id, tx.role, id)
    state.loans.put(id, row.confirmed())
    http.empty(204)
  })
}

fn deny(caller: SignedIn<Text>, request: Request, id: Str) -> Response {
  database.write(request, caller, (state, tx) => {
    row = loan_to_answer(state, tx.user_id, tx.role, id)
    if row.loan.is_confirmed {
      fail error.conflict(
        "that loan is confirmed, but an officer can void it",
        code: "loan_confirmed",
      )
    }

    state.loans.put(id, row.denied())
    http.empty(204)
  })
}

// This is for officers, since voiding a loan can clear a pharmacy.
fn void(officer: Staff<Text>, request: Request, id: Str) -> Response {
  database.write(request, officer, (state, _) => {
    if not state.loans.update(id, row => { row.is_void = true }) { fail error.not_found() }
    http.empty(204)
  })
}
