// src/tracing_model.tests checks that pooling changes no flag or bound. These check that it pools.
import ./records { Cartons, Count, Loan, Shipment }
import ./sample_records { march }

fn daily(pharmacies: [Text], cartons: Cartons) -> List<Dispensing> {
  march(1).through(march(10)).flat_map(date => {
    pharmacies.map(pharmacy => Dispensing { pharmacy, date, cartons })
  })
}

fn pools_of(records: Records) -> List<Text> {
  pooled(records).dispensings.map(it => "{it.pharmacy} {it.date.day}: {it.cartons}")
}

test "a new pool begins only when cartons arrive, or after a search" {
  records = Records {
    shipments: [Shipment { pharmacy: "A", date: march(1), cartons: 50 }],
    loans: [Loan { lender: "A", borrower: "B", date: march(4), cartons: 5 }],
    dispensings: daily(["A", "B", "C"], 1),
    counts: Map.of_pairs([("A", Count { date: march(8), found: 0 })]),
  }

  expect pools_of(records) == ["A 1: 8", "B 1: 3", "C 1: 10", "B 4: 7", "A 9: 2"]
}

test "a pool has no more cartons than a dispensing may" {
  records = Records { shipments: [], dispensings: daily(["A"], 250_000_000) }
  expect pools_of(records) == ["A 1: 1000000000", "A 5: 1000000000", "A 9: 500000000"]
}
