// These tests break each rule in `State.rules` on purpose. The routes never do, so nothing else
// would notice if a rule were weakened or removed.

const pharmacy = Pharmacy { name: "A pharmacy" }

fn example_state() -> State {
  var state = State {}
  for code in ["ALDER", "BIRCH", "CEDAR"] { state.pharmacies.put(code, pharmacy) }
  for (name, code) in [("ann", "ALDER"), ("bo", "BIRCH"), ("cy", "CEDAR")] {
    state.pharmacists.put(name, Pharmacist { pharmacy: code, name })
  }

  state
}

// Whether the rules let `user` make this edit to the example. Olive is the officer.
fn is_allowed(user: Str, make_edit: fn(edit State)) -> Bool {
  before = example_state()
  role = if user == "olive" { officer_role } else { 0 }
  var after = copy before, tx = saved_state.fake_tx(user, Moment.epoch(), role)
  make_edit(edit after)
  saved_state.run_rules(before, after, edit tx)
  tx.broken_rule is none
}

test "only an officer registers a pharmacy, and it's never removed" {
  expect is_allowed("olive", state => state.pharmacies.put("ELM", pharmacy))
  expect not is_allowed("ann", state => state.pharmacies.put("ELM", pharmacy))
  expect not is_allowed("olive", state => state.pharmacies.remove("ALDER"))
}

test "only an officer says where a pharmacist works" {
  moved = Pharmacist { pharmacy: "BIRCH", name: "ann" }
  expect is_allowed("olive", state => state.pharmacists.put("ann", moved))
  expect not is_allowed("ann", state => state.pharmacists.put("ann", moved))
}
