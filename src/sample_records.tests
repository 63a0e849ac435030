// Dates and random records, for the tests that trace a batch with no server.
import random { Rng }
import time { Date }
import ./places { Place }
import ./records { Cartons, Count, Dispensing, Found, Loan, Records, Shipment }

pub fn march(day: Int) -> Date { Date.of(2027, 3, day) else panic("that's a date") }

// Small records are about these four pharmacies, on the first four days of March.
pub const last_day = 4
pub const pharmacies: List<Text> = ["0", "1", "2", "3"]

pub fn every_place() -> List<Place> {
  var all: List<Place> = [:all_patients]
  for code in pharmacies { all += [:pharmacy(code), :shelf(code), :patients(code)] }
  all
}

pub fn random_shipment(edit rng: Rng, town_size: Int, day: Int, most: Int) -> Shipment {
  Shipment {
    pharmacy: "{rng.below(town_size)}",
    date: march(day),
    cartons: Cartons(1 + rng.below(most)),
  }
}

pub fn random_loan(edit rng: Rng, town_size: Int, day: Int, most: Int) -> Loan {
  lender = rng.below(town_size)
  borrower = (lender + 1 + rng.below(town_size - 1)) % town_size
  Loan {
    lender: "{lender}",
    borrower: "{borrower}",
    date: march(day),
    cartons: Cartons(1 + rng.below(most)),
  }
}

pub fn random_dispensing(edit rng: Rng, town_size: Int, day: Int, most: Int) -> Dispensing {
  Dispensing {
    pharmacy: "{rng.below(town_size)}",
    date: march(day),
    cartons: Cartons(1 + rng.below(most)),
  }
}

// A few shipments, loans and counts, which needn't agree with each other.
pub fn small_records(edit rng: Rng) -> Records {
  var records = Records { shipments: [] }
  for _ in 0..=rng.below(2) {
    records.shipments.push(random_shipment(edit rng, 4, 1 + rng.below(3), 2))
  }

  for _ in 0..rng.below(7) {
    records.loans.push(random_loan(edit rng, 4, 1 + rng.below(last_day), 2))
  }

  for _ in 0..rng.below(4) {
    records.counts["{rng.below(4)}"] = Count {
      date: march(1 + rng.below(last_day)),
      found: Found(rng.below(5) / 2),
    }
  }

  records
}

// The same records, with up to five small dispensings.
pub fn with_dispensings(edit rng: Rng, take records: Records) -> Records {
  for _ in 0..rng.below(6) {
    records.dispensings.push(random_dispensing(edit rng, 4, 1 + rng.below(last_day), 2))
  }

  records
}

// The same records, but with about a third of the loans vouched for only by their borrowers.
pub fn partly_confirmed(edit rng: Rng, take records: Records) -> Records {
  for edit loan in records.loans { loan.is_confirmed = rng.below(3) > 0 }
  records
}
