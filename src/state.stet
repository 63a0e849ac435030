// The stored data, and the rules that every change to it has to pass.
import server/saved_state { Tx }
import server/store

pub const officer_role = 1

// The wholesaler's own identifier for a pharmacy or a product. It's safe to put in a path.
pub type Code = Text where is_code(it), "must be 1 to 40 capital letters, digits or hyphens"

fn is_code(text: Str) -> Bool {
  1 <= text.size <= 40 and text.bytes.all(byte => byte is 'A'..='Z' | '0'..='9' | '-')
}

pub type Name = Text where 1 <= it.size <= 200

pub data Pharmacy { name: Name }

pub type State {
  pub pharmacies: store.Table<Text, Pharmacy> = store.Table(),  // by code
}

pub State is store.Tables

pub const database = saved_state.Database<State>.new()

pub State is saved_state.Stored {
  keeps_members = true

  fn rules(before: State, after: State, edit tx: Tx) {
    // A new table won't compile until it's listed here.
    State { pharmacies } = after
    is_officer = tx.role >= officer_role

    tx.guard_rule(
      "only an officer registers a pharmacy, and it's never removed",
      pharmacies.all_changes(before.pharmacies, (_, _, row) => is_officer and row is not none),
    )
  }
}
