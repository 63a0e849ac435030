// What a pharmacist may do. The routes that are only for officers take `http.Staff` instead.
import error
import ./records { Loan }
import ./state { officer_role, State }

pub type Viewer = officer | pharmacist(pharmacy: Text)

pub fn viewer(state: State, user_id: Str, role: Int) -> Viewer {
  if role >= officer_role { :officer } else { :pharmacist(own_pharmacy(state, user_id)) }
}

// The code of the pharmacy where this user works. Anyone else gets 403, even an officer.
pub fn own_pharmacy(state: State, user_id: Str) -> Text {
  pharmacist = state.pharmacists.get(user_id) else fail error.forbidden(code: "not_a_pharmacist")
  pharmacist.pharmacy
}

pub fn Viewer.check_may_record(self, loan: Loan) {
  if self is :pharmacist(pharmacy) and not loan.involves(pharmacy) {
    fail error.forbidden("your pharmacy has to be the lender or the borrower", code: "not_a_party")
  }
}

pub fn Viewer.check_may_dispense(self, dispenser: Str) {
  if self is :pharmacist(pharmacy) and pharmacy != dispenser {
    fail error.forbidden("that isn't your pharmacy", code: "not_your_pharmacy")
  }
}

pub fn Viewer.speaks_for(self, lender: Str) -> Bool {
  match self {
    :officer => true
    :pharmacist(pharmacy) => pharmacy == lender
  }
}

// A pharmacy that isn't a party isn't told that the loan exists.
pub fn Viewer.check_may_confirm_or_deny(self, loan: Loan) {
  if self is :pharmacist(pharmacy) and not loan.involves(pharmacy) { fail error.not_found() }
  if not @speaks_for(loan.lender) {
    fail error.forbidden(
      "only the lender or an officer confirms or denies a loan",
      code: "not_the_lender",
    )
  }
}
