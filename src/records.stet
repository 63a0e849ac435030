// What's known about where one batch went.
import time { Date }

// This also limits a batch's total, which has to fit in the u32 of a network's edge.
pub const max_cartons = 1_000_000_000

pub type Cartons = u32 where 1 <= it <= max_cartons

// `date` is the first day on which the pharmacy could have had the cartons.
pub data Shipment { pharmacy: Text, date: Date, cartons: Cartons }

// Any number of a loan's cartons, from none to all, may be of the batch.
pub data Loan { lender: Text, borrower: Text, date: Date, cartons: Cartons }

// The shipments are of the batch, and the loans are of its product. Neither need be in order.
pub data Records { shipments: List<Shipment>, loans: List<Loan> = [] }
