// The routes for the register of pharmacies, and for the accounts of those who work at them.
import error
import json { Json }
import server/http { Created, Reply, Request, Response, SignedIn, Staff }
import server/members
import server/verbs { Verbs }
import ./fields { Code, Name }
import ./paging { Page, Wanted }
import ./state { database, Pharmacist, Pharmacy }

pub fn add_routes(edit router: http.Router<Text>) {
  router.write("POST /pharmacies", register)
  router.read("GET /pharmacies", list)
  router.with(members.slow, group => group.write("POST /pharmacists", add_pharmacist))
  router.read("GET /pharmacists", list_pharmacists)
  router.write("DELETE /pharmacists/:id", remove_pharmacist)
}

data PharmacyView is Json { code: Code, name: Name }

fn register(officer: Staff<Text>, request: Request, new: PharmacyView) -> Response {
  database.write(request, officer, (state, _) => {
    if state.pharmacies.has(new.code) {
      fail error.conflict("that code is in use", code: "code_taken")
    }

    state.pharmacies.insert(new.code, Pharmacy { name: new.name })
    Created(new).respond()
  })
}

// Pharmacists may read this too, since a loan names the other pharmacy by its code.
fn list(_: SignedIn<Text>, request: Request, wanted: Wanted) -> Page<PharmacyView> {
  database.read(request, state => {
    rows = state.pharmacies.all()
    paging.reply(rows.page(wanted.from, wanted.limit, (code, row) => PharmacyView {
      code,
      name: row.name,
    }))
  })
}

data NewPharmacist is Json { pharmacy: Code, name: Name, password: Text }
data PharmacistView is Json { id: Text, pharmacy: Text, name: Text }

fn add_pharmacist(officer: Staff<Text>, request: Request, new: NewPharmacist) -> Response {
  hash = members.hash_password(new.password, database)
  database.write(request, officer, (state, tx) => {
    state.check_pharmacy("pharmacy", new.pharmacy)
    member = members.add_account(edit tx, new.name, hash, database)
    state.pharmacists.insert(member.id, Pharmacist { pharmacy: new.pharmacy, name: new.name })
    Created(PharmacistView { id: member.id, pharmacy: new.pharmacy, name: new.name }).respond()
  })
}

fn list_pharmacists(_: Staff<Text>, request: Request, wanted: Wanted) -> Page<PharmacistView> {
  database.read(request, state => {
    paging.reply(state.pharmacists.all().page(wanted.from, wanted.limit, (id, row) => {
      PharmacistView { id, pharmacy: row.pharmacy, name: row.name }
    }))
  })
}

// What they recorded belongs to their pharmacy, and stays.
fn remove_pharmacist(officer: Staff<Text>, request: Request, id: Str) -> Response {
  database.write(request, officer, (state, tx) => {
    if not state.pharmacists.has(id) { fail error.not_found() }
    members.remove_account(edit tx, id, members.as_staff(officer), database)
    state.pharmacists.remove(id)
    http.empty(204)
  })
}
