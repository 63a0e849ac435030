// How a batch's counts compare with its shipments and loans.

// A number of cartons by which the counts are off, and the pharmacies whose counts may be the
// cause.
pub data Mismatch { cartons: Int, pharmacies: Set<Text> }

pub type Verdict =
  | consistent
  // Cartons weren't found where they have to be, and no dispensing explains it. The pharmacies that
  // could have them aren't cleared by their counts.
  | shortfall(Mismatch)
  // More were found than were shipped, or than could have got there. Any of the records may be
  // wrong, so no count narrows anything.
  | contradiction(Mismatch)
