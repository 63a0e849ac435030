// The routes for what pharmacies gave to patients.
import error
import json { Json }
import time { Date }
import server/http { Created, Reply, Request, Response, SignedIn, Staff }
import server/verbs { Verbs }
import ./access
import ./calendar
import ./fields { Code }
import ./paging { Page, Wanted }
import ./records { Cartons, Dispensing }
import ./state { database, DispensingRow, officer_role, State }

pub fn add_routes(edit router: http.Router<Text>) {
  router.write("POST /dispensings", record)
  router.read("GET /dispensings", list)
  router.write("POST /dispensings/:id/void", void)
}

data NewDispensing is Json { product: Code, pharmacy: Code, date: Date, cartons: Cartons }

data DispensingView is Json {
  id: Text,
  product: Text,
  pharmacy: Text,
  date: Date,
  cartons: Int,
  is_void: Bool,
}

fn view(id: Str, row: DispensingRow) -> DispensingView {
  Dispensing { pharmacy, date, cartons } = row.dispensing
  DispensingView { id, product: row.product, pharmacy, date, cartons, is_void: row.is_void }
}

fn record(caller: SignedIn<Text>, request: Request, new: NewDispensing) -> Response {
  database.write(request, caller, (state, tx) => {
    access.viewer(state, tx.user_id, tx.role).check_may_dispense(new.pharmacy)
    state.check_product(new.product)
    state.check_pharmacy("pharmacy", new.pharmacy)
    calendar.check_not_future(new.date, tx.now)

    id = tx.new_id()
    dispensing = Dispensing { pharmacy: new.pharmacy, date: new.date, cartons: new.cartons }
    row = DispensingRow {
      product: new.product,
      dispensing,
      recorded_by: tx.user_id,
      recorded_at: tx.now,
    }

    state.dispensings.insert(id, row)
    Created(view(id, row)).respond()
  })
}

fn list(caller: SignedIn<Text>, request: Request, wanted: Wanted) -> Page<DispensingView> {
  database.read(request, state => visible_to(state, caller.id, caller.role, wanted))
}

fn visible_to(state: State, user_id: Str, role: Int, wanted: Wanted) -> Page<DispensingView> {
  // A pharmacist is shown only what their own pharmacy dispensed.
  claim if succeeds and role < officer_role {
    state.pharmacists.row(user_id) is some(pharmacist)
      and every item in result.items { item.pharmacy == pharmacist.pharmacy }
  }

  page = match access.viewer(state, user_id, role) {
    :officer =>
      state.dispensings.all().reversed().page(wanted.from, wanted.limit, (id, row) => view(id, row))
    :pharmacist(pharmacy) => {
      rows = state.dispensings.all_with_key(it => it.pharmacy, pharmacy).reversed()
      rows.page(wanted.from, wanted.limit, (id, row) => view(id, row))
    }
  }

  paging.reply(page)
}

// This is for officers, since voiding a dispensing can clear a pharmacy.
fn void(officer: Staff<Text>, request: Request, id: Str) -> Response {
  database.write(request, officer, (state, _) => {
    if not state.dispensings.update(id, row => { row.is_void = true }) { fail error.not_found() }
    http.empty(204)
  })
}
