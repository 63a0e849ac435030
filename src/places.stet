// Where a batch's cartons can have ended up. Each of these has its own bounds.
pub type Place =
  | pharmacy(Text)  // Its shelf and its patients together.
  | shelf(Text)     // This includes the cartons that the pharmacy found.
  | patients(Text)
  | all_patients

// The pharmacy whose shelf is part of this place.
pub fn Place.shelf_owner(self) -> Text? {
  match self {
    :pharmacy(code) | :shelf(code) => code
    :patients(_) | :all_patients => none
  }
}

pub fn Place.has_patients_of(self, pharmacy: Str) -> Bool {
  match self {
    :pharmacy(code) | :patients(code) => code == pharmacy
    :shelf(_) => false
    :all_patients => true
  }
}
