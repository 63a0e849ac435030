import server/scenarios { anonymous, kill, start }
import ./sample_records { march }
import ./scenes {
  confirm_loan, deny_loan, lend, listed_ids, newest_loan_marks, open_town, with_server,
}
import ./state { Pharmacist }

test "a loan is recorded and seen by its two pharmacies and the officer, and nobody else"
    with scenarios {
  with_server(() => {
    town = open_town()
    for client in [town.alder, town.birch, town.officer] {
      id = lend(client, "ALDER", "BIRCH", 4, "2027-02-06").text_at("id")
      for reader in [town.alder, town.birch, town.officer] {
        expect reader.get("/loans").text_at("items.0.id") == id
      }
    }

    expect lend(town.cedar, "ALDER", "BIRCH", 4, "2027-02-06").status() == 403
    expect town.cedar.get("/loans").int_at("items.size") == 0
  })
}

test "a loan with a bad field is refused" with scenarios {
  with_server(() => {
    alder = open_town().alder
    expect lend(alder, "ELM", "ALDER", 4, "2027-02-06").text_at("field") == "lender"
    expect lend(alder, "ALDER", "ELM", 4, "2027-02-06").text_at("field") == "borrower"
    expect lend(alder, "ALDER", "ALDER", 4, "2027-02-06").text_at("field") == "borrower"
    expect lend(alder, "ALDER", "BIRCH", -4, "2027-02-06").text_at("field") == "cartons"
    expect lend(alder, "ALDER", "BIRCH", 4, "2072-02-06").text_at("field") == "date"
    expect lend(alder, "ALDER", "BIRCH", 4, "2027-02-06", product: "AMOXX").text_at("field")
      == "product"
    expect alder.get("/loans").int_at("items.size") == 0
  })
}

test "only an officer voids a loan" with scenarios {
  with_server(() => {
    town = open_town()
    id = lend(town.alder, "ALDER", "BIRCH", 4, "2027-02-06").text_at("id")
    expect town.alder.post("/loans/{id}/void", "").status() == 403
    expect town.officer.post("/loans/{id}/void", "").status() == 204
    expect town.birch.get("/loans").json_at("items.0.is_void") == "true"
  })
}

test "a loan is confirmed from the start, unless its borrower records it" with scenarios {
  with_server(() => {
    town = open_town()
    for (client, is_confirmed) in [(town.alder, true), (town.officer, true), (town.birch, false)] {
      expect lend(client, "ALDER", "BIRCH", 4, "2027-02-06").json_at("is_confirmed")
        == "{is_confirmed}"
    }
  })
}

test "the lender or an officer confirms a loan, unless it's void" with scenarios {
  with_server(() => {
    town = open_town()
    for confirmer in [town.alder, town.officer] {
      id = lend(town.birch, "ALDER", "BIRCH", 4, "2027-02-06").text_at("id")
      expect confirm_loan(town.birch, id).status() == 403
      expect confirm_loan(town.cedar, id).status() == 404
      expect confirm_loan(confirmer, "unknown").status() == 404
      expect town.birch.get("/loans").json_at("items.0.is_confirmed") == "false"

      for _ in 0..2 { expect confirm_loan(confirmer, id).status() == 204 }
      expect town.officer.post("/loans/{id}/void", "").status() == 204
      expect town.birch.get("/loans").json_at("items.0.is_confirmed") == "true"
      expect [confirmer, town.birch, town.cedar].map(it => confirm_loan(it, id).status())
        == [409, 403, 404]
    }
  })
}

test "a denied loan stays listed, and denying it again changes nothing" with scenarios {
  with_server(() => {
    town = open_town()
    made = lend(town.birch, "CEDAR", "BIRCH", 4, "2026-12-05")
    id = made.text_at("id")
    expect made.json_at("is_denied") == "false"
    expect deny_loan(town.cedar, id).status() == 204

    for _ in 0..2 {
      for reader in [town.birch, town.cedar, town.officer] {
        expect newest_loan_marks(reader) == "denied"
        expect listed_ids(reader, "/loans?denied=true&") == [id]
      }

      expect listed_ids(town.alder, "/loans?denied=true&").is_empty()
      for reader in [town.alder, town.birch, town.cedar, town.officer] {
        expect listed_ids(reader, "/loans?unconfirmed=true&").is_empty()
      }

      before = town.officer.get("/loans").body
      expect deny_loan(town.cedar, id).status() == 204
      expect town.officer.get("/loans").body == before
      kill()
      start([])
    }
  })
}

test "only the lender or an officer denies a loan" with scenarios {
  with_server(() => {
    town = open_town()
    id = town.borrow_from_cedar(4)
    refused = deny_loan(town.birch, id)
    expect refused.status() == 403 and refused.text_at("error") == "not_the_lender"
    expect deny_loan(town.alder, id).status() == 404
    expect deny_loan(anonymous(), id).status() == 401
    expect deny_loan(town.cedar, "unknown").status() == 404
    expect newest_loan_marks(town.birch) == ""

    expect deny_loan(town.officer, id).status() == 204
    expect newest_loan_marks(town.birch) == "denied"
  })
}

test "confirming a denied loan ends the denial" with scenarios {
  with_server(() => {
    town = open_town()
    id = town.borrow_from_cedar(4)
    expect deny_loan(town.cedar, id).status() == 204
    expect confirm_loan(town.birch, id).status() == 403
    expect confirm_loan(town.cedar, id).status() == 204
    expect newest_loan_marks(town.birch) == "confirmed"
    for reader in [town.birch, town.cedar, town.officer] {
      expect listed_ids(reader, "/loans?unconfirmed=true&").is_empty()
      expect listed_ids(reader, "/loans?denied=true&").is_empty()
    }
  })
}

test "a denied loan can be voided, and then can't be denied" with scenarios {
  with_server(() => {
    town = open_town()
    id = town.borrow_from_cedar(4)
    expect deny_loan(town.cedar, id).status() == 204
    expect town.officer.post("/loans/{id}/void", "").status() == 204
    expect newest_loan_marks(town.birch) == "denied, void"
    for reader in [town.birch, town.cedar, town.officer] {
      expect listed_ids(reader, "/loans?denied=true&").is_empty()
    }

    refused = deny_loan(town.cedar, id)
    expect refused.status() == 409 and refused.text_at("error") == "loan_void"
    expect deny_loan(town.birch, id).status() == 403
  })
}

test "a confirmed loan can't be denied, however it was confirmed" with scenarios {
  with_server(() => {
    town = open_town()
    for recorder in [town.birch, town.cedar, town.officer] {
      id = lend(recorder, "CEDAR", "BIRCH", 4, "2026-12-05").text_at("id")
      if newest_loan_marks(recorder) == "" { expect confirm_loan(town.cedar, id).status() == 204 }
      for denier in [town.cedar, town.officer] {
        refused = deny_loan(denier, id)
        expect refused.status() == 409 and refused.text_at("error") == "loan_confirmed"
      }

      expect [town.birch, town.alder].map(it => deny_loan(it, id).status()) == [403, 404]
      expect newest_loan_marks(town.birch) == "confirmed"
      expect town.officer.post("/loans/{id}/void", "").status() == 204
      expect deny_loan(town.cedar, id).text_at("error") == "loan_void"
    }
  })
}

test "denied loans are paged newest first, whatever order they were denied in" with scenarios {
  with_server(() => {
    town = open_town()
    ids = [1, 2, 3, 4].map(cartons => town.borrow_from_cedar(cartons))
    for id in [ids[3], ids[0], ids[1]] { expect deny_loan(town.cedar, id).status() == 204 }

    for reader in [town.birch, town.cedar, town.officer] {
      first = reader.get("/loans?denied=true&limit=2")
      second = reader.get("/loans?denied=true&limit=2&from={first.text_at("next")}")
      expect cartons_in(first) == [4, 2] and cartons_in(second) == [1]
      expect second.json_at("next") == "null"
      expect cartons_in(reader.get("/loans?unconfirmed=true")) == [3]
      expect cartons_in(reader.get("/loans?denied=false")) == [4, 3, 2, 1]
      expect reader.get("/loans?denied=true&unconfirmed=true").body == `{"items":[],"next":null}`
    }
  })
}

fn cartons_in(page: scenarios.Reply) -> List<Int> {
  List.filled_by(page.int_at("items.size"), index => page.int_at("items.{index}.cartons"))
}

// A cursor is marked with the name of its index, and one with another mark gets the first page.
test "each list of loans keeps the cursors that earlier builds gave out" {
  var state = State {}
  state.pharmacists.put("ann", Pharmacist { pharmacy: "ALDER", name: "ann" })
  for number in 0..4 {
    loan = Loan {
      lender: "ALDER",
      borrower: "BIRCH",
      date: march(5),
      cartons: 1,
      is_confirmed: false,
      is_denied: number < 2,
    }

    state.loans.put("{number}", LoanRow { product: "AMOX", loan, recorded_by: "bo" })
  }

  var cursors = List<Text?>()
  for role in [officer_role, 0] {
    for filter in [Filter {}, Filter { unanswered: true }, Filter { denied: true }] {
      cursors.push(visible_to(state, "ann", role, Wanted { limit: 1 }, filter).next)
    }
  }

  expect cursors == ["z9jj_zM", "AQKy9TM", "D4BgzDE", "jUl85jM", "yi7PzTM", "0vsGpDE"]
}
