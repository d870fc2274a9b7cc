// Which request is at which Mass. A ledger refuses any placement that would break a rule, so the
// planner's search can be as clever as it likes. Requests and Masses are named by their positions.
import time { Date }
import ./calendar { Mass, Schedule, Slot }
import ./policy { Period, Policy }
import ./request { Family, Terms }

pub data Entry { terms: Terms, mass: Size? = none }

// One family's part of the popular Masses in one period.
pub data Share { family: Family, period: Int }

pub type Refusal = not_wanted | past | too_soon | promised_elsewhere | no_room | family_limit

pub type Ledger {
  pub readonly masses: List<Mass>,
  pub readonly through: Date,
  pub readonly policy: Policy,
  pub readonly today: Date,
  pub readonly entries: List<Entry>,
  // These two repeat what `entries` says, so that a placement needn't read all of it.
  pub readonly requests_at: List<List<Size>>,
  shares_used: Map<Share, Int>,
}
  // A request is only at a Mass that its donor would accept. It's the Mass that was promised, or
  // with no promise, one that is still to come, for a date that the schedule reaches.
  claim every entry in @entries {
    if entry.mass is some(mass) {
      mass < @masses.size
        and entry.terms.accepts(@masses[mass].slot)
        and may_be_given(entry.terms, @masses[mass].slot, @today, @through)
    }
  }
  // No Mass has more intentions than the policy allows, unless it's exempt.
  claim every at, mass in @masses {
    load(@entries, at) <= @policy.capacity(mass) or is_exempt(mass, @today)
  }
  // A donor who didn't agree to share has the Mass alone.
  claim every i, entry in @entries {
    every j, other in @entries {
      if i != j and entry.mass is not none and entry.mass == other.mass { entry.terms.may_share }
    }
  }
  // A family is over its share only if all the Masses that count toward it have been celebrated.
  claim every share: Share {
    use_of(share, @entries, @masses, @policy.family_limit.per)
        <= @policy.family_limit.share_of(share.family)
      or is_all_celebrated(share, @entries, @masses, @policy.family_limit.per, @today)
  }
  // The two indexes agree with the entries.
  claim @requests_at.size == @masses.size
  claim every mass, requests in @requests_at { lists_exactly(requests, @entries, mass) }
  claim every share: Share {
    (@shares_used.get(share) else 0) == use_of(share, @entries, @masses, @policy.family_limit.per)
  }

spec fn may_be_given(terms: Terms, slot: Slot, today: Date, through: Date) -> Bool {
  promise = terms.promise else return slot.date > today and terms.date <= through
  promise.decision == :mass(slot)
}

// The policy on sharing has no say over a Mass that has been celebrated, but a reservation does.
fn is_exempt(mass: Mass, today: Date) -> Bool {
  mass.slot.is_celebrated(today) and mass.reserved_for is none
}

pub spec fn Entry.is_at(self, mass: Int) -> Bool { @mass is some(at) and at == mass }

pub spec fn load(entries: [Entry], mass: Int) -> Int { entries.count(entry => entry.is_at(mass)) }

pub spec fn Entry.counts_toward(self, share: Share, masses: [Mass], per: Period) -> Bool {
  @terms.family == share.family
    and @mass is some(at)
    and at < masses.size
    and masses[at].is_popular
    and per.number_of(masses[at].slot.date) == share.period
}

pub spec fn use_of(share: Share, entries: [Entry], masses: [Mass], per: Period) -> Int {
  entries.count(entry => entry.counts_toward(share, masses, per))
}

spec fn is_all_celebrated(
  share: Share,
  entries: [Entry],
  masses: [Mass],
  per: Period,
  today: Date,
) -> Bool {
  every entry in entries {
    if entry.counts_toward(share, masses, per) { entry.terms.is_celebrated(today) }
  }
}

spec fn lists_exactly(requests: [Size], entries: [Entry], mass: Int) -> Bool {
  requests.size == load(entries, mass)
    and every i in requests { i < entries.size and entries[i].is_at(mass) }
    and every a, i in requests {
      every b, j in requests {
        if a != b { i != j }
      }
    }
    and every i, entry in entries {
      if entry.is_at(mass) { requests.has(i) }
    }
}

// These say what `refusal` finds for a request with no promise, from the entries alone.
pub spec fn Ledger.is_open(self, terms: Terms, mass: Int) -> Bool {
  @suits(terms, mass) and @could_hold(terms, mass) and @has_share_left(terms, mass)
}

pub spec fn Ledger.suits(self, terms: Terms, mass: Int) -> Bool {
  0 <= mass < @masses.size
    and terms.accepts(@masses[mass].slot)
    and @masses[mass].slot.date > @today
    and terms.date <= @through
}

pub spec fn Ledger.could_hold(self, terms: Terms, mass: Int) -> Bool {
  0 <= mass < @masses.size
    and (load(@entries, mass) < @policy.capacity(@masses[mass]) or is_exempt(@masses[mass], @today))
    and every entry in @entries {
      if entry.is_at(mass) { terms.may_share and entry.terms.may_share }
    }
}

pub spec fn Ledger.has_share_left(self, terms: Terms, mass: Int) -> Bool {
  wanted = @masses.get(mass) else return false
  limit = @policy.family_limit
  share = Share { family: terms.family, period: limit.per.number_of(wanted.slot.date) }
  not wanted.is_popular
    or use_of(share, @entries, @masses, limit.per) < limit.share_of(terms.family)
    or (wanted.slot.is_celebrated(@today)
      and is_all_celebrated(share, @entries, @masses, limit.per, @today))
}

pub spec fn Ledger.has_nothing_for(self, terms: Terms) -> Bool {
  every mass in 0..@masses.size { not @is_open(terms, mass) }
}

// There's nothing left to do for a request that has a promise or a Mass, or to which none is open.
pub spec fn Ledger.is_settled(self, entry: Entry) -> Bool {
  entry.terms.promise is not none or entry.mass is not none or @has_nothing_for(entry.terms)
}

// Since `earlier`, requests have only been placed or moved, and no promised one has lost its Mass.
pub spec fn Ledger.continues(self, earlier: Ledger) -> Bool {
  @has_inputs_of(earlier) and every i, entry in @entries {
    if entry.terms.promise is not none and earlier.entries[i].mass is not none {
      entry.mass == earlier.entries[i].mass
    }
  }
}

pub spec fn Ledger.keeps_places_of(self, earlier: Ledger) -> Bool {
  @continues(earlier) and every i, entry in @entries {
    if earlier.entries[i].mass is not none { entry.mass is not none }
  }
}

// Since `earlier`, this request has been placed if `is_added`, and no other has gained or lost a
// Mass.
pub spec fn Ledger.adds(self, request: Int, is_added: Bool, earlier: Ledger) -> Bool {
  @continues(earlier) and every i, entry in @entries {
    (entry.mass is not none) == (earlier.entries[i].mass is not none or (is_added and i == request))
  }
}

// This is `whole` with only its promises and anniversaries placed.
pub spec fn Ledger.is_cleared_from(self, whole: Ledger) -> Bool {
  @has_inputs_of(whole) and every i, entry in @entries {
    entry.mass == if entry.terms.is_ordinary() { none } else { whole.entries[i].mass }
  }
}

// The entries after two requests have traded their Masses.
pub spec fn traded(entries: [Entry], a: Int, b: Int) -> [Entry] {
  first = entries.get(a) else return entries
  second = entries.get(b) else return entries
  entries
    .with_item_at(a, Entry { ..first, mass: second.mass })
    .with_item_at(b, Entry { ..second, mass: first.mass })
}

pub spec fn Ledger.has_inputs_of(self, other: Ledger) -> Bool {
  @masses == other.masses
    and identical(@policy, other.policy)
    and @today == other.today
    and @through == other.through
    and @entries.size == other.entries.size
    and every i, entry in @entries { entry.terms == other.entries[i].terms }
}

pub fn Ledger.new(
  schedule: Schedule,
  take policy: Policy,
  today: Date,
  requests: [Terms],
) -> Ledger {
  Ledger {
    masses: schedule.masses,
    through: schedule.through,
    policy,
    today,
    entries: requests.map(terms => Entry { terms }),
    requests_at: List.filled(schedule.masses.size, List<Size>()),
    shares_used: Map(),
  }
}

pub fn Ledger.is_placed(self, request: Size) -> Bool { @entries[request].mass is not none }

fn Ledger.share_at(self, request: Size, mass: Size) -> Share {
  Share {
    family: @entries[request].terms.family,
    period: @policy.family_limit.per.number_of(@masses[mass].slot.date),
  }
}

fn Ledger.has_room(self, request: Size, mass: Size) -> Bool {
  require request < @entries.size

  claim result == @could_hold(@entries[request].terms, mass)

  others = @requests_at[mass]
  if others.size >= @policy.capacity(@masses[mass]) and not is_exempt(@masses[mass], @today) {
    return false
  }

  others.is_empty()
    or (@entries[request].terms.may_share and others.all(other => @entries[other].terms.may_share))
}

fn Ledger.is_within_share(self, request: Size, mass: Size) -> Bool {
  require request < @entries.size

  claim result == @has_share_left(@entries[request].terms, mass)

  if not @masses[mass].is_popular { return true }
  share = @share_at(request, mass)
  if (@shares_used.get(share) else 0) < @policy.family_limit.share_of(share.family) { return true }

  // A celebrated Mass may go over the share, as long as that takes no later one over with it.
  @masses[mass].slot.is_celebrated(@today) and not @has_mass_to_come(share)
}

fn Ledger.has_mass_to_come(self, share: Share) -> Bool {
  claim result != is_all_celebrated(share, @entries, @masses, @policy.family_limit.per, @today)

  for request, entry in @entries {
    mass = entry.mass else continue
    if entry.terms.is_celebrated(@today) or not @masses[mass].is_popular { continue }
    if @share_at(request, mass) == share { return true }
  }

  false
}

// Why a request that has no Mass can't have this one, or none if it can.
pub fn Ledger.refusal(self, request: Size, mass: Size) -> Refusal? {
  spec asked = @entries[request].terms
  claim if asked.promise is none {
    match result {
      none => @is_open(asked, mass)
      some(:family_limit) =>
        @suits(asked, mass) and @could_hold(asked, mass) and not @has_share_left(asked, mass)
      some(:no_room) => @suits(asked, mass) and not @could_hold(asked, mass)
      else => not @suits(asked, mass)
    }
  }

  slot = @masses[mass].slot
  terms = @entries[request].terms
  if not terms.accepts(slot) { return :not_wanted }
  if terms.promise is some(promise) {
    if promise.decision != :mass(slot) { return :promised_elsewhere }
  } else if slot.date <= @today {
    return :past
  } else if terms.date > @through {
    return :too_soon  // Nobody is moved from a date that may turn out to be free.
  }

  if not @has_room(request, mass) { return :no_room }
  if not @is_within_share(request, mass) { return :family_limit }
  none
}

// Puts a request at a Mass, or changes nothing and says why not.
pub fn Ledger.place(edit self, request: Size, mass: Size) -> Refusal? {
  require request < @entries.size and mass < @masses.size and not @is_placed(request)

  claim @has_inputs_of(old self)
  claim @entries
    == if result is none {
      (old @entries).with_item_at(request, Entry { ..old @entries[request], mass })
    } else {
      old @entries
    }

  // A placement never opens a Mass to anyone.
  claim every terms: Terms {
    if (old self).has_nothing_for(terms) { @has_nothing_for(terms) }
  }

  if @refusal(request, mass) is some(refusal) { return refusal }
  share = @share_at(request, mass)
  if @masses[mass].is_popular { @shares_used[share] = (@shares_used.get(share) else 0) + 1 }
  @requests_at[mass].push(request)
  @entries[request].mass = mass
  none
}

// Takes a request away from its Mass.
fn Ledger.remove(edit self, request: Size, mass: Size) {
  require request < @entries.size and @entries[request].mass == mass

  share = @share_at(request, mass)
  if @masses[mass].is_popular { @shares_used[share] = (@shares_used.get(share) else 0) - 1 }
  at = @requests_at[mass].find(request) else panic("a placed request is listed at its Mass")
  _ = @requests_at[mass].remove(at)
  @entries[request].mass = none
}

// Takes every ordinary request away from its Mass.
pub fn Ledger.clear_ordinary(edit self) {
  claim @is_cleared_from(old self)

  for request in 0..@entries.size {
    invariant @has_inputs_of(old self) and every i, entry in @entries {
      entry.mass
        == if i < request and entry.terms.is_ordinary() { none } else { (old self).entries[i].mass }
    }

    if @entries[request].terms.is_ordinary() and @entries[request].mass is some(mass) {
      @remove(request, mass)
    }
  }
}

// Gives one request's Mass to a request that has none. If that would break a rule or a promise, it
// returns false and leaves both where they were.
pub fn Ledger.hand_over(edit self, giver: Size, receiver: Size) -> Bool {
  require @is_placed(giver) and not @is_placed(receiver)

  claim @continues(old self)
  claim @entries == if result { traded(old @entries, giver, receiver) } else { old @entries }

  if @entries[giver].terms.promise is not none { return false }
  mass = @entries[giver].mass else panic("the giver is placed")
  @remove(giver, mass)
  if @place(receiver, mass) is none { return true }
  if @place(giver, mass) is not none {
    panic("a request can go back to the Mass that it just left")
  }

  false
}
