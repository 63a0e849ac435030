// What's known about where one batch went.
import time { Date, DayNumber }
import ./histories

// This also limits a batch's total, which has to fit in the u32 of a network's edge.
pub const max_cartons = 1_000_000_000

pub type Cartons = u32 where 1 <= it <= max_cartons
pub type Found = u32 where it <= max_cartons

// `date` is the day on which the cartons were delivered.
pub data Shipment { pharmacy: Text, date: Date, cartons: Cartons }

// Any number of a loan's cartons, from none to all, may be of the batch.
pub data Loan {
  lender: Text,
  borrower: Text,
  date: Date,
  cartons: Cartons,
  // Whether its lender or an officer vouches for it. Loans stored without this count as confirmed.
  is_confirmed: Bool = true,
  // Whether one of them says that it was never made. They may be wrong, so it's still traced.
  is_denied: Bool = false,
} where not (is_confirmed and is_denied)

pub fn Loan.involves(self, pharmacy: Str) -> Bool { pharmacy == @lender or pharmacy == @borrower }

// A loan is unconfirmed until it's confirmed, and unanswered until it's either confirmed or denied.
// So a denied loan is still unconfirmed. Only the API says "unconfirmed" for the unanswered ones.
pub fn Loan.is_unanswered(self) -> Bool { not @is_confirmed and not @is_denied }

// Cartons that went to patients. As with a loan, any number of them may be of the batch.
pub data Dispensing { pharmacy: Text, date: Date, cartons: Cartons }

// A pharmacy searched on `date`, and by then had set aside `found` of the batch's cartons in all.
pub data Count { date: Date, found: Found }

// The shipments are of the batch, and the loans and dispensings are of its product. None need be in
// order. The counts are by pharmacy.
pub data Records {
  shipments: List<Shipment>,
  loans: List<Loan> = [],
  dispensings: List<Dispensing> = [],
  counts: Map<Text, Count> = Map(),
}

pub fn Records.unanswered_loans(self) -> Int { @loans.count(loan => loan.is_unanswered()) }

// Whether the pharmacy found some, and lent the product on a later day.
pub fn Records.has_lent_since_finding(self, pharmacy: Str) -> Bool {
  count = @counts.get(pharmacy) else return false
  count.found > 0 and @loans.any(loan => loan.lender == pharmacy and loan.date > count.date)
}

pub fn Records.confirmed_only(self) -> Records {
  Records { ..self, loans: @loans.filter(loan => loan.is_confirmed) }
}

pub fn Records.first_shipment(self) -> Date? { @shipments.map(shipment => shipment.date).min() }

// The first day on which any pharmacy could have had the batch, or 0 if there's none.
pub fn Records.first_day(self) -> DayNumber {
  claim result == histories.first_day(self)

  shipped = @shipments.map(shipment => shipment.date.day_number())
  (shipped + @counts.entry_list().map(count => count.value.date.day_number())).min() else 0
}
