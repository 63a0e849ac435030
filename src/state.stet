// The stored data, and the rules that every change to it has to pass.
import error
import server/saved_state { Tx }
import server/store

pub const officer_role = 1

// The wholesaler's own identifier for a pharmacy or a product. It's safe to put in a path.
pub type Code = Text where is_code(it), "must be 1 to 40 capital letters, digits or hyphens"

fn is_code(text: Str) -> Bool {
  1 <= text.size <= 40 and text.bytes.all(byte => byte is 'A'..='Z' | '0'..='9' | '-')
}

pub type Name = Text where 1 <= it.size <= 200

pub data Pharmacy { name: Name }
pub data Pharmacist { pharmacy: Text, name: Name }

pub type State {
  pub pharmacies: store.Table<Text, Pharmacy> = store.Table(),     // by code
  pub pharmacists: store.Table<Text, Pharmacist> = store.Table(),  // by the id of their account
}

pub State is store.Tables

// Fails with 400, naming the request's `field`, unless there's such a pharmacy.
pub fn State.check_pharmacy(self, field: Str, code: Str) {
  _ = error.check_field(field, @pharmacies.get(code), "isn't a registered pharmacy")
}

pub const database = saved_state.Database<State>.new()

pub State is saved_state.Stored {
  keeps_members = true

  fn rules(before: State, after: State, edit tx: Tx) {
    // A new table won't compile until it's listed here.
    State { pharmacies, pharmacists } = after
    is_officer = tx.role >= officer_role

    tx.guard_rule(
      "only an officer registers a pharmacy, and it's never removed",
      pharmacies.all_changes(before.pharmacies, (_, _, row) => is_officer and row is not none),
    )

    tx.guard_rule(
      "only an officer says where a pharmacist works",
      pharmacists.all_changes(before.pharmacists, (_, _, _) => is_officer),
    )
  }
}
