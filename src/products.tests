import server/scenarios
import ./scenes { log_in_officer, open_pharmacy, with_server }

test "an officer registers each product once, and pharmacists can look it up" with scenarios {
  with_server(() => {
    officer = log_in_officer()
    product = `{"code":"AMOX","name":"Amoxicillin 500 mg"}`
    expect officer.post("/products", product).status() == 201
    expect officer.post("/products", product).status() == 409
    expect open_pharmacy(officer, "ALDER").get("/products").json_at("items") == "[{product}]"
  })
}
