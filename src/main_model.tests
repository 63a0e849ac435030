// Runs drawn records through the real server, and compares each report and list of notices with
// what plain lists of the same records give. It relies on `Trace`, which has a model of its own,
// and checks all that's around it: picking a recall's records, paging, and writing the replies.
import json
import random { Rng }
import time { Date }
import server/scenarios { kill, start, TestClient }
import ./cross_check_model { model_mismatches }
import ./records { Cartons, Count, Dispensing, Found, Loan, Records, Shipment }
import ./scenes {
  confirm_loan, deny_loan, dispense, lend, listed_ids, open_town, send_count, Town, with_server,
}
import ./tracing { Trace }
import ./verdicts { CrossCheck }

const codes: List<Text> = ["ALDER", "BIRCH", "CEDAR"]

// A count can only have one of the last two, since a scene's recalls are posted on March 1.
const dates: List<Text> = ["2027-02-26", "2027-02-27", "2027-02-28", "2027-03-01"]

data Shipped { id: Text, product: Text, batch: Text, shipment: Shipment }
data Lent { id: Text, product: Text, loan: Loan }
data Dispensed { id: Text, product: Text, dispensing: Dispensing }
data Recalled { id: Text, batch: Text, counts: Map<Text, Count> = Map() }

// What the server has accepted and hasn't voided. Every recall is of AMOX, and the newest is first.
data Ledger {
  shipments: List<Shipped> = [],
  loans: List<Lent> = [],
  dispensings: List<Dispensed> = [],
  recalls: List<Recalled> = [],
}

fn Town.pharmacist(self, code: Str) -> TestClient {
  if code == "ALDER" { @alder } else if code == "BIRCH" { @birch } else { @cedar }
}

fn pick(edit rng: Rng, choices: [Text]) -> Text { choices[rng.below(choices.size)] }

fn parsed(date: Str) -> Date { Date.parse(date) else panic("that's a date") }

fn Ledger.add_shipment(edit self, town: Town, edit rng: Rng, product: Str, batch: Str) {
  (pharmacy, date, cartons) = (pick(edit rng, codes), pick(edit rng, dates), 1 + rng.below(4))
  id = town.ship(pharmacy, cartons, date, batch, product).text_at("id")
  shipment = Shipment { pharmacy, date: parsed(date), cartons: Cartons(cartons) }
  @shipments.push(Shipped { id, product, batch, shipment })
}

fn Ledger.step(edit self, town: Town, edit rng: Rng) {
  // The names of one product and of one batch begin with another's.
  product = pick(edit rng, ["AMOX", "AMOX", "AMOX", "AMOX-2"])
  pharmacy = pick(edit rng, codes)
  match rng.below(19) {
    0 | 1 => @add_shipment(town, edit rng, product, pick(edit rng, ["B7", "b7", "B77", "B8"]))
    2 => if not @shipments.is_empty() {
      voided = @shipments.remove(rng.below(@shipments.size))
      expect town.officer.post("/shipments/{voided.id}/void", "").status() == 204
    }
    3 => if not @loans.is_empty() {
      voided = @loans.remove(rng.below(@loans.size))
      expect town.officer.post("/loans/{voided.id}/void", "").status() == 204
    }
    4..=6 => {
      edit recall = @recalls[rng.below(@recalls.size)]
      (date, found) = (pick(edit rng, dates[2..]), rng.below(7) / 2)
      status = send_count(town.pharmacist(pharmacy), recall.id, found, date).status()
      if recall.counts.get(pharmacy) is some(last)
          and last.date > parsed(date)
          and last.found > found {
        expect status == 409
      } else {
        expect status == 204
        recall.counts[pharmacy] = Count { date: parsed(date), found: Found(found) }
      }
    }
    7 => if not @loans.is_empty() {
      edit lent = @loans[rng.below(@loans.size)]
      status = confirm_loan(town.pharmacist(pharmacy), lent.id).status()
      if pharmacy == lent.loan.lender {
        expect status == 204
        lent.loan = Loan { ..lent.loan, is_confirmed: true, is_denied: false }
      } else {
        expect status == if pharmacy == lent.loan.borrower { 403 } else { 404 }
      }
    }
    8..=10 => {
      (date, cartons) = (pick(edit rng, dates), 1 + rng.below(3))
      id = dispense(town.pharmacist(pharmacy), pharmacy, cartons, date, product).text_at("id")
      dispensing = Dispensing { pharmacy, date: parsed(date), cartons: Cartons(cartons) }
      @dispensings.push(Dispensed { id, product, dispensing })
    }
    11 => if not @dispensings.is_empty() {
      voided = @dispensings.remove(rng.below(@dispensings.size))
      expect town.officer.post("/dispensings/{voided.id}/void", "").status() == 204
    }
    12 | 13 => if not @loans.is_empty() {
      edit lent = @loans[rng.below(@loans.size)]
      status = deny_loan(town.pharmacist(lent.loan.lender), lent.id).status()
      expect status == if lent.loan.is_confirmed { 409 } else { 204 }
      lent.loan.is_denied = not lent.loan.is_confirmed
    }
    else => {
      borrower = pick(edit rng, codes.filter(code => code != pharmacy))
      (date, cartons) = (pick(edit rng, dates), 1 + rng.below(2))
      recorder = pick(edit rng, [pharmacy, borrower])
      id = lend(town.pharmacist(recorder), pharmacy, borrower, cartons, date, product).text_at("id")
      loan = Loan {
        lender: pharmacy,
        borrower,
        date: parsed(date),
        cartons: Cartons(cartons),
        is_confirmed: recorder == pharmacy,
      }

      @loans.push(Lent { id, product, loan })
    }
  }
}

// Unlike the server, this keeps the loans and dispensings from before the first shipment.
fn Ledger.records(self, recall: Recalled) -> Records {
  shipments =
    @shipments.filter(it => it.product == "AMOX" and it.batch.upper_ascii() == recall.batch)
  Records {
    shipments: shipments.map(it => it.shipment),
    loans: @loans.filter(it => it.product == "AMOX").map(it => it.loan),
    dispensings: @dispensings.filter(it => it.product == "AMOX").map(it => it.dispensing),
    counts: recall.counts,
  }
}

// A line for each of a pharmacist's notices, fetched one to a page.
fn listed_notices(pharmacist: TestClient) -> List<Text> {
  var lines = List<Text>(), cursor = ""
  loop {
    page = pharmacist.get("/notices?limit=1&from={cursor.percent_encode()}")
    if page.int_at("items.size") > 0 {
      (least, most) = (page.int_at("items.0.at_least"), page.int_at("items.0.at_most"))
      lines.push(
        "{page.text_at("items.0.recall.id")} {page.text_at("items.0.status")} {least}-{most}"
      )
    }

    if page.json_at("next") == "null" { return lines }
    cursor = page.text_at("next")
  }
}

fn Ledger.compare(self, town: Town) {
  var notices = List.filled(codes.size, List<Text>())
  for recall in @recalls {
    records = @records(recall)
    (shortfall, excess) = model_mismatches(@recalls.map(it => @records(it)), records)
    traced = Trace(records, CrossCheck { shortfall, excess })
    var standings = List<Text>()
    for index, code in codes {
      share = traced.share_of(code)
      standings.push("{share.status()} {share.at_least}-{share.at_most}")
      if share.at_most > 0 { notices[index].push("{recall.id} {standings[index]}") }
    }

    expect town.standings(recall.id) == standings.join(", ")
    report = town.officer.get("/recalls/{recall.id}")
    expect report.int_at("shipped") == traced.shipped and report.int_at("found") == traced.found
    expect report.int_at("unaccounted") == traced.unaccounted()
    expect report.json_at("dispensed") == json.encode(traced.share_at(:all_patients))
    for index, code in codes {
      (line, dispensed) = ("pharmacies.{index}", traced.share_at(:patients(code)))
      has_more = traced.share_at(:shelf(code)).at_most > (recall.counts.get(code)?.found else 0)
      has_lent_finds = recall.counts.get(code) is some(count)
        and count.found > 0
        and traced.records.loans.any(it => it.lender == code and it.date > count.date)
      is_disputed =
        traced.verdict is :contradiction(flag) and (flag.pharmacies.has(code) or has_lent_finds)
      expect report.json_at("{line}.dispensed") == json.encode(dispensed)
      expect report.json_at("{line}.since") == json.encode(traced.since(code))
      expect report.json_at("{line}.needs_count") == "{has_more or is_disputed}"
    }

    expect report.int_at("audience") == standings.count(line => not line.starts_with("cleared"))
    followed = traced.records.loans.filter(it => it.date.day_number() >= traced.records.first_day())
    expect report.int_at("unconfirmed_loans")
      == followed.count(it => not it.is_confirmed and not it.is_denied)
    expect (report.json_at("contradiction") != "null") == (traced.verdict is :contradiction(_))
    expect (report.json_at("shortfall") != "null") == (traced.verdict is :shortfall(_))
  }

  unanswered = @loans.filter(it => not it.loan.is_confirmed and not it.loan.is_denied).reversed()
  expect listed_ids(town.officer, "/loans?unconfirmed=true&") == unanswered.map(it => it.id)
  denied = @loans.filter(it => it.loan.is_denied).reversed()
  expect listed_ids(town.officer, "/loans?denied=true&") == denied.map(it => it.id)
  for index, code in codes {
    expect listed_notices(town.pharmacist(code)) == notices[index]
    expect listed_ids(town.pharmacist(code), "/loans?unconfirmed=true&")
      == unanswered.filter(it => it.loan.involves(code)).map(it => it.id)
    expect listed_ids(town.pharmacist(code), "/loans?denied=true&")
      == denied.filter(it => it.loan.involves(code)).map(it => it.id)
  }
}

test "reports and notices agree with plain lists of the records" (seed: u64) with scenarios {
  set_time_limit(120s)
  with_server(() => {
    town = open_town()
    expect town.officer.post("/products", `{"code":"AMOX-2","name":"Another"}`).status() == 201
    var rng = random.new(seed), ledger = Ledger {}
    for batch in ["B7", "B77"] {
      ledger.add_shipment(town, edit rng, "AMOX", batch)
      ledger.recalls.insert(0, Recalled { id: town.recall(batch).text_at("id"), batch })
    }

    for _ in 0..6 {
      for _ in 0..5 { ledger.step(town, edit rng) }
      ledger.compare(town)
    }

    kill()
    start([])
    ledger.compare(town)
  })
}
