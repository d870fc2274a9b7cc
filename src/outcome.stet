// What becomes of a request.
import ./calendar { Slot }
import ./ledger { Ledger }
import ./request { Terms }

// Why a request has no Mass. Only the parish's lack of a place is a ground for forwarding. The
// other reasons may pass by themselves, or come from a mistyped date that someone should look at.
pub table Reason  | allows_forwarding: Bool | words: Str {
  full            | true                    | "no Mass that was asked for has room"
  family_limit    | true                    | "the family has had its share of the popular Masses"
  beyond_schedule | false                   | "the schedule doesn't reach all of its dates yet"
  date_passed     | false                   | "the date has passed"
  same_day        | false                   | "a Mass can't be booked on the day itself"
  no_mass         | false                   | "there is no Mass at that date and time"
  no_mass_left    | false                   | "its remaining dates have no Mass"
}

pub type Outcome = placed(Slot) | forwarded | waiting(Reason)

fn reason_for(ledger: Ledger, request: Size) -> Reason {
  require request < ledger.entries.size

  spec asked = ledger.entries[request].terms
  claim if asked.promise is none {
    ledger.has_nothing_for(asked) and result == ground(ledger, asked)
  }

  var is_over_limit = false, has_full_mass = false, has_past_mass = false
  for mass in 0..ledger.masses.size {
    // The prover can find this by itself, but only by a long search.
    invariant if asked.promise is none {
      is_over_limit
          == (any at in 0..mass { ledger.suits(asked, at) and ledger.could_hold(asked, at) })
        and (is_over_limit or has_full_mass) == (any at in 0..mass { ledger.suits(asked, at) })
        and has_past_mass == (any at in 0..mass { has_missed(ledger, asked, at) })
        and every at in 0..mass { not ledger.is_open(asked, at) }
    }

    match ledger.refusal(request, mass) else panic("a request was passed over for an open Mass") {
      :family_limit => is_over_limit = true
      :no_room => has_full_mass = true
      :past => has_past_mass = true
      :not_wanted | :too_soon | :promised_elsewhere => {}
    }
  }

  terms = ledger.entries[request].terms
  if terms.ends_on(ledger.today) { return :same_day }
  if not terms.reaches_past(ledger.today) { return :date_passed }
  if terms.reaches_past(ledger.through) { return :beyond_schedule }
  if is_over_limit { return :family_limit }
  if has_full_mass { :full } else if has_past_mass { :no_mass_left } else { :no_mass }
}

// Reads a request's outcome from a finished ledger.
pub fn outcome_of(ledger: Ledger, request: Size) -> Outcome {
  proved require every entry in ledger.entries { ledger.is_settled(entry) }

  claim reports(result, ledger, request)
  claim explains(result, ledger, ledger.entries[request].terms)

  entry = ledger.entries[request]
  if entry.mass is some(mass) { return :placed(ledger.masses[mass].slot) }
  if entry.terms.may_forward and entry.terms.promise?.decision == :forwarding { return :forwarded }
  reason = reason_for(ledger, request)
  if entry.terms.may_forward and reason.allows_forwarding { :forwarded } else { :waiting(reason) }
}

// An outcome says what the ledger does, and forwards only with the donor's permission.
pub spec fn reports(outcome: Outcome, ledger: Ledger, request: Int) -> Bool {
  entry = ledger.entries.get(request) else return false
  match outcome {
    :placed(slot) => entry.mass is some(mass) and ledger.masses.get(mass)?.slot == slot
    :forwarded => entry.mass is none and entry.terms.may_forward
    :waiting(_) => entry.mass is none
      and not (entry.terms.may_forward and entry.terms.promise?.decision == :forwarding)
  }
}

// A new request goes without only if nothing is open, and is told why.
pub spec fn explains(outcome: Outcome, ledger: Ledger, terms: Terms) -> Bool {
  if outcome is :placed(_) or terms.promise is not none { return true }
  reason = ground(ledger, terms)
  ledger.has_nothing_for(terms)
    and outcome
      == if terms.may_forward and reason.allows_forwarding { :forwarded } else { :waiting(reason) }
}

pub spec fn ground(ledger: Ledger, terms: Terms) -> Reason {
  if terms.ends_on(ledger.today) { return :same_day }
  if not terms.reaches_past(ledger.today) { return :date_passed }
  if terms.reaches_past(ledger.through) { return :beyond_schedule }
  if any mass in 0..ledger.masses.size {
    ledger.suits(terms, mass) and ledger.could_hold(terms, mass)
  } {
    return :family_limit
  }

  if any mass in 0..ledger.masses.size { ledger.suits(terms, mass) } { return :full }
  if any mass in 0..ledger.masses.size { has_missed(ledger, terms, mass) } { return :no_mass_left }
  :no_mass
}

// The donor accepts this Mass, but it's today or earlier.
pub spec fn has_missed(ledger: Ledger, terms: Terms, mass: Int) -> Bool {
  ledger.masses.get(mass)?.slot is some(slot) and terms.accepts(slot) and slot.date <= ledger.today
}
