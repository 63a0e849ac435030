import server/scenarios { anonymous }
import ./scenes {
  confirm_loan, credentials, id_of, lend, listed_ids, log_in, open_town, start_with_officer,
  with_server,
}

test "officers are listed, and only another officer removes one" with scenarios {
  with_server(() => {
    town = open_town()
    start_with_officer("oscar")
    (olive, oscar) = (id_of("olive"), id_of("oscar"))
    listed = town.officer.get("/officers")
    expect listed.json_at("items.0") == `{"id":"` + olive + `","name":"olive"}`
    expect listed.text_at("items.1.name") == "oscar" and listed.json_at("next") == "null"
    expect listed_ids(town.officer, "/officers?") == [olive, oscar]

    expect town.alder.get("/officers").status() == 403
    expect town.alder.delete("/officers/{oscar}").status() == 403
    ids = [olive, id_of("alder"), "unknown", oscar, oscar]
    expect ids.map(id => town.officer.delete("/officers/{id}").status())
      == [409, 404, 404, 204, 404]
    expect listed_ids(town.officer, "/officers?") == [olive]
    expect town.alder.get("/notices").status() == 200
  })
}

test "a removed officer stays out after a restart, and what they recorded or confirmed stays"
    with scenarios {
  with_server(() => {
    town = open_town()
    start_with_officer("oscar")
    oscar = log_in("oscar")
    loan = lend(town.birch, "ALDER", "BIRCH", 4, "2026-12-05").text_at("id")
    expect confirm_loan(oscar, loan).status() == 204
    recorded = lend(oscar, "ALDER", "CEDAR", 4, "2026-12-05").text_at("id")

    expect town.officer.delete("/officers/{id_of("oscar")}").status() == 204
    expect oscar.get("/loans").status() == 401
    expect anonymous().post("/login", credentials("oscar")).status() == 401

    for name in ["oscar", "OSCAR"] {
      start_with_officer(name)
      expect oscar.get("/loans").status() == 401
      expect anonymous().post("/login", credentials(name)).status() == 401
    }

    expect listed_ids(town.officer, "/loans?") == [recorded, loan]
    expect town.birch.get("/loans").json_at("items.0.is_confirmed") == "true"
  })
}
