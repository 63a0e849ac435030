// The routes for officers' accounts. The settings add one, and any other officer can remove them.
import error
import json { Json }
import server/http { Request, Response, Staff }
import server/members
import server/verbs { Verbs }
import ./paging { Page, Wanted }
import ./state { database, officer_role }

pub fn add_routes(edit router: http.Router<Text>) {
  router.read("GET /officers", list)
  router.write("DELETE /officers/:id", remove)
}

data OfficerView is Json { id: Text, name: Text }

fn list(_: Staff<Text>, wanted: Wanted) -> Page<OfficerView> {
  everyone = database.members().list().items
  rest = everyone
    .filter(it => it.role >= officer_role and it.id >= wanted.from)
    .sorted_by(it => it.id[..])
  Page {
    items: rest.first_items(wanted.limit).map(it => OfficerView { id: it.id, name: it.name }),
    next: rest.get(wanted.limit)?.id,
  }
}

// What they recorded or confirmed stays. The library never adds an `OFFICER_NAME` a second time.
fn remove(officer: Staff<Text>, request: Request, id: Str) -> Response {
  database.write(request, officer, (_, tx) => {
    if not (tx.members.get(id) is some(member) and member.role >= officer_role) {
      fail error.not_found()
    }

    // The caller is the officer who remains. If they've just been removed themselves, the store
    // refuses this whole change.
    if id == tx.user_id {
      fail error.conflict("you can't remove yourself", code: "own_account")
    }

    // `as_staff` doesn't cover an equal.
    members.remove_account(edit tx, id, members.allowed_by_app(), database)
    http.empty(204)
  })
}
