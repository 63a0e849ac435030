import server/scenarios { anonymous, as_user }
import ./scenes { credentials, hire, log_in, log_in_officer, open_pharmacy, with_server }

test "an officer registers each code once" with scenarios {
  with_server(() => {
    officer = log_in_officer()
    alder = `{"code":"ALDER","name":"Alder Pharmacy"}`
    expect anonymous().post("/pharmacies", alder).status() == 401
    expect officer.post("/pharmacies", alder).status() == 201
    expect officer.post("/pharmacies", alder).status() == 409
    expect officer.post("/pharmacies", `{"code":"a/b","name":"Alder"}`).text_at("field") == "code"
  })
}

test "a pharmacist pages through the register, and can't add to it" with scenarios {
  with_server(() => {
    officer = log_in_officer()
    alder = open_pharmacy(officer, "ALDER")
    _ = open_pharmacy(officer, "BIRCH")

    first = alder.get("/pharmacies?limit=1")
    expect first.json_at("items") == `[{"code":"ALDER","name":"ALDER Pharmacy"}]`
    second = alder.get("/pharmacies?from={first.text_at("next")}")
    expect second.body == `{"items":[{"code":"BIRCH","name":"BIRCH Pharmacy"}],"next":null}`
    expect alder.post("/pharmacies", `{"code":"ELM","name":"Elm"}`).status() == 403
  })
}

test "a pharmacist has to work at a registered pharmacy" with scenarios {
  with_server(() => {
    body = `{"pharmacy":"ELM","name":"eve","password":"a long password"}`
    expect log_in_officer().post("/pharmacists", body).text_at("field") == "pharmacy"
    expect anonymous().post("/login", credentials("eve")).status() == 401
  })
}

test "a pharmacist who is removed is shut out" with scenarios {
  with_server(() => {
    officer = log_in_officer()
    _ = open_pharmacy(officer, "ALDER")
    id = hire(officer, "ALDER", "locum")
    locum = log_in("locum")
    expect officer.get("/pharmacists").int_at("items.size") == 2

    expect officer.delete("/pharmacists/{id}").status() == 204
    expect locum.get("/pharmacies").status() == 401
    expect officer.get("/pharmacists").int_at("items.size") == 1
    expect officer.delete("/pharmacists/{id}").status() == 404
  })
}

test "a pharmacist replaces the password that the officer chose" with scenarios {
  with_server(() => {
    alder = open_pharmacy(log_in_officer(), "ALDER")
    body = `{"old_password":"a long password","new_password":"only Alder knows this"}`
    expect as_user("alder").with_login(alder.put("/password", body)).get("/pharmacies").status()
      == 200
    expect anonymous().post("/login", credentials("alder")).status() == 401
  })
}
