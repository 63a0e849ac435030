// How a batch's counts compare with its shipments and loans.

// A number of cartons by which the counts are off, and the pharmacies whose counts may be the
// cause.
pub data Mismatch { cartons: Int = 0, pharmacies: Set<Text> = Set() }

pub fn Mismatch.add(edit self, pharmacy: Str, cartons: Int) {
  if cartons == 0 { return }
  @cartons += cartons
  @pharmacies.add(pharmacy)
}

// The two may be about the same cartons, so their sizes aren't added.
pub fn Mismatch.joined(self, other: Mismatch) -> Mismatch {
  Mismatch {
    cartons: max(@cartons, other.cartons),
    pharmacies: @pharmacies.union(other.pharmacies),
  }
}

// What's amiss with a recall's counts when they're taken with those of the product's other recalls.
// src/cross_check.stet works it out.
pub data CrossCheck { shortfall: Mismatch = Mismatch {}, excess: Mismatch = Mismatch {} }

pub type Verdict =
  | consistent
  // Cartons weren't found where they have to be, and no dispensing explains it. The pharmacies that
  // could have them aren't cleared by their counts.
  | shortfall(Mismatch)
  // More were found than were shipped, or than could have got there. Any of the records may be
  // wrong, so no count narrows anything.
  | contradiction(Mismatch)
