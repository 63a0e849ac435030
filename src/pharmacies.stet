// The routes for the register of pharmacies.
import error
import json { Json }
import server/http { Created, Reply, Request, Response, Staff }
import server/verbs { Verbs }
import ./state { Code, database, Name, Pharmacy }

pub fn add_routes(edit router: http.Router<Text>) { router.write("POST /pharmacies", register) }

data PharmacyView is Json { code: Code, name: Name }

fn register(officer: Staff<Text>, request: Request, new: PharmacyView) -> Response {
  database.write(request, officer, (state, _) => {
    if state.pharmacies.has(new.code) {
      fail error.conflict("that code is in use", code: "code_taken")
    }

    state.pharmacies.insert(new.code, Pharmacy { name: new.name })
    Created(new).respond()
  })
}
