// Enters earlier decisions in a new ledger, ahead of every other request.
part promises_lemmas

import ./calendar { Slot }
import ./ledger { Entry, Ledger, Share }
import ./outcome { Outcome }
import ./request { Terms }
import ./rules { is_allowed, is_popular_in, stands_under_any_policy }

// Why a promise no longer fits the schedule, the policy or the request.
pub table Conflict | words: Str {
  no_such_mass     | "its Mass is no longer in the schedule"
  not_wanted       | "its Mass isn't one that the request now asks for"
  no_room          | "its Mass is now reserved, or can't be shared as it was"
  family_limit     | "its Mass is over the family's share of the popular Masses"
  not_permitted    | "it was forwarded, and the request no longer allows that"
}

pub data Broken { request: Size, conflict: Conflict }

pub spec fn is_kept(entry: Entry) -> Bool {
  promise = entry.terms.promise else return true
  if promise.decision is :forwarding { entry.terms.may_forward } else { entry.mass is not none }
}

// Whether these outcomes would keep the ledger's promises, and every other rule.
pub spec fn is_way(outcomes: [Outcome], ledger: Ledger) -> Bool {
  is_allowed(
    ledger.masses,
    ledger.policy,
    ledger.today,
    ledger.entries.map(entry => entry.terms),
    outcomes,
  )
}

pub spec fn has_only_promises(ledger: Ledger) -> Bool {
  every entry in ledger.entries { entry.mass is none or entry.terms.promise is not none }
}

spec fn has_only_celebrated(ledger: Ledger) -> Bool {
  every entry in ledger.entries {
    entry.mass is none or entry.terms.is_celebrated(ledger.today)
  }
}

pub spec fn stands(request: Int, ledger: Ledger) -> Bool {
  stands_under_any_policy(
    request,
    ledger.masses,
    ledger.today,
    ledger.entries.map(entry => entry.terms),
  )
}

fn keep(edit ledger: Ledger, request: Size) -> Conflict? {
  require not ledger.is_placed(request)
  proved require has_only_promises(ledger)
  proved require has_only_celebrated(ledger)
    or not ledger.entries[request].terms.is_celebrated(ledger.today)

  claim ledger.has_inputs_of(old ledger) and has_only_promises(ledger)
  claim every i, entry in ledger.entries {
    if i == request {
      result is not none or is_kept(entry)
    } else {
      entry == (old ledger).entries[i]
    }
  }

  claim every outcomes: List<Outcome> {
    if is_way(outcomes, old ledger) { result is none }
  }

  claim if stands(request, old ledger) { result is none }

  terms = ledger.entries[request].terms
  promise = try terms.promise
  :mass(slot) = promise.decision else return if terms.may_forward { none } else { :not_permitted }
  mass = ledger.masses.find_where(mass => mass.slot == slot) else return :no_such_mass
  prove every outcomes: List<Outcome> {
    if is_way(outcomes, ledger) {
      terms.accepts(slot) and ledger.could_hold(terms, mass) and ledger.has_share_left(terms, mass)
    }
  } by {
    promise_fits(outcomes, ledger, request, terms, mass, slot)
  }

  match try ledger.place(request, mass) {
    :not_wanted => :not_wanted
    :no_room => :no_room
    :family_limit => :family_limit
    :past | :too_soon | :promised_elsewhere => panic("this is the Mass that was promised")
  }
}

// Keeps the promises whose Masses have been celebrated, or else the rest, up to one that is broken.
fn keep_each(edit ledger: Ledger, are_celebrated: Bool) -> Broken? {
  proved require has_only_celebrated(ledger)
  proved require every entry in ledger.entries { not are_celebrated or entry.mass is none }

  claim ledger.has_inputs_of(old ledger) and has_only_promises(ledger)
  claim every i, entry in ledger.entries {
    if entry.terms.is_celebrated(ledger.today) == are_celebrated {
      result is not none or is_kept(entry)
    } else {
      entry == (old ledger).entries[i]
    }
  }

  claim every outcomes: List<Outcome> {
    if is_way(outcomes, old ledger) { result is none }
  }

  claim if result is some(broken) { not stands(broken.request, old ledger) }

  for request in 0..ledger.entries.size {
    invariant ledger.entries.map(entry => entry.terms)
      == (old ledger).entries.map(entry => entry.terms)
    invariant every i, entry in ledger.entries {
      if i < request and entry.terms.is_celebrated(ledger.today) == are_celebrated {
        is_kept(entry)
      } else {
        entry == (old ledger).entries[i]
      }
    }

    if ledger.entries[request].terms.is_celebrated(ledger.today) != are_celebrated { continue }
    if keep(edit ledger, request) is some(conflict) { return Broken { request, conflict } }
  }

  none
}

// Fails with the first promise in the list that can't be kept, since only a person can take it
// back.
pub fn keep_all(edit ledger: Ledger) {
  proved require every entry in ledger.entries { entry.mass is none }

  claim ledger.has_inputs_of(old ledger) and has_only_promises(ledger)
  claim if succeeds {
    every entry in ledger.entries { is_kept(entry) }
  }

  claim every outcomes: List<Outcome> {
    if is_way(outcomes, old ledger) { succeeds }
  }

  claim if fails Broken { request, .. } { not stands(request, old ledger) }

  // The celebrated ones go first, so that it's always a later Mass that is over a family's share.
  celebrated = keep_each(edit ledger, are_celebrated: true)
  other = keep_each(edit ledger, are_celebrated: false)
  if celebrated is some(broken) and broken.request <= (other else broken).request { fail broken }
  if other is some(broken) { fail broken }
}
