// The routes for the catalog. Records have to name a product from it, since a recall would miss a
// loan whose product was misspelled.
import error
import json { Json }
import server/http { Created, Reply, Request, Response, SignedIn, Staff }
import server/verbs { Verbs }
import ./fields { Code, Name }
import ./paging { Page, Wanted }
import ./state { database, Product }

pub fn add_routes(edit router: http.Router<Text>) {
  router.write("POST /products", register)
  router.read("GET /products", list)
}

data ProductView is Json { code: Code, name: Name }

fn register(officer: Staff<Text>, request: Request, new: ProductView) -> Response {
  database.write(request, officer, (state, _) => {
    if state.products.has(new.code) {
      fail error.conflict("that code is in use", code: "code_taken")
    }

    state.products.insert(new.code, Product { name: new.name })
    Created(new).respond()
  })
}

fn list(_: SignedIn<Text>, request: Request, wanted: Wanted) -> Page<ProductView> {
  database.read(request, state => {
    page = state.products.all()
      .page(wanted.from, wanted.limit, (code, row) => { ProductView { code, name: row.name } })
    paging.reply(page)
  })
}
