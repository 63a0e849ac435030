import server/scenarios
import ./scenes { open_town, with_server }

test "a page's limit is from 1 to 200" with scenarios {
  with_server(() => {
    alder = open_town().alder
    for list in ["/notices", "/loans", "/dispensings"] {
      for limit in [1, 200] { expect alder.get("{list}?limit={limit}").status() == 200 }
      for limit in [0, 201] {
        refused = alder.get("{list}?limit={limit}")
        expect refused.status() == 400 and refused.text_at("field") == "limit"
      }
    }
  })
}
