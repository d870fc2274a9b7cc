// Enters earlier decisions in a new ledger, ahead of every other request.
import ./ledger { Entry, Ledger }

// Why a promise no longer fits the schedule, the policy or the request.
pub table Conflict | words: Str {
  no_such_mass     | "its Mass is no longer in the schedule"
  not_wanted       | "its Mass isn't one that the request now asks for"
  no_room          | "its Mass is now reserved, or can't be shared as it was"
  family_limit     | "its Mass is over the family's share of the popular Masses"
  not_permitted    | "it was forwarded, and the request no longer allows that"
}

pub data Broken { request: Size, conflict: Conflict }

pub spec fn is_kept(entry: Entry) -> Bool {
  promise = entry.terms.promise else return true
  if promise.decision is :forwarding { entry.terms.may_forward } else { entry.mass is not none }
}

fn keep(edit ledger: Ledger, request: Size) -> Conflict? {
  terms = ledger.entries[request].terms
  promise = try terms.promise
  :mass(slot) = promise.decision else return if terms.may_forward { none } else { :not_permitted }
  mass = ledger.masses.find_where(mass => mass.slot == slot) else return :no_such_mass
  match try ledger.place(request, mass) {
    :not_wanted => :not_wanted
    :no_room => :no_room
    :family_limit => :family_limit
    :past | :too_soon | :promised_elsewhere => panic("this is the Mass that was promised")
  }
}

// Fails if a promise can't be kept, since only a person can take one back.
pub fn keep_all(edit ledger: Ledger) {
  claim ledger.has_inputs_of(old ledger)
  claim every i, entry in ledger.entries {
    if entry.terms.promise is none { entry.mass == (old ledger).entries[i].mass }
  }

  claim if succeeds {
    every entry in ledger.entries { is_kept(entry) }
  }

  for request in 0..ledger.entries.size {
    if keep(edit ledger, request) is some(conflict) { fail Broken { request, conflict } }
  }
}
