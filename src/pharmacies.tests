import server/scenarios { anonymous }
import ./scenes { log_in_officer, with_server }

test "an officer registers each code once" with scenarios {
  with_server(() => {
    officer = log_in_officer()
    alder = `{"code":"ALDER","name":"Alder Pharmacy"}`
    expect anonymous().post("/pharmacies", alder).status() == 401
    expect officer.post("/pharmacies", alder).status() == 201
    expect officer.post("/pharmacies", alder).status() == 409
    expect officer.post("/pharmacies", `{"code":"a/b","name":"Alder"}`).text_at("field") == "code"
  })
}
