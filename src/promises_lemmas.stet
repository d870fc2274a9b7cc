// Shows that a promise is reported as broken only if no book could keep it.
part of promises

// The ledger holds only some of what the outcomes do, so it has room for one more of their
// promises.
proof fn promise_fits(
  outcomes: [Outcome],
  ledger: Ledger,
  request: Size,
  terms: Terms,
  mass: Size,
  slot: Slot,
) {
  require is_way(outcomes, ledger) and has_only_promises(ledger)
  require ledger.entries.get(request) == Entry { terms } and ledger.masses.get(mass)?.slot == slot
  require terms.promise?.decision == :mass(slot)
  require slot.date > ledger.today or has_only_celebrated(ledger)

  claim terms.accepts(slot)
    and ledger.could_hold(terms, mass)
    and ledger.has_share_left(terms, mass)

  prove outcomes[request] == :placed(slot)

  // The ledger has placed only promises, and the outcomes keep each of them.
  prove every i, entry in ledger.entries {
    if entry.mass is some(at) { outcomes[i] == :placed(ledger.masses[at].slot) }
  }

  counts_fewer(
    ledger.entries,
    outcomes,
    entry => entry.is_at(mass),
    outcome => outcome == :placed(slot),
    request,
  )
  if ledger.masses[mass].is_popular and slot.date > ledger.today {
    spec per = ledger.policy.family_limit.per
    spec share = Share { family: terms.family, period: per.number_of(slot.date) }
    spec requests = ledger.entries.map(entry => entry.terms)
    counts_fewer(
      ledger.entries,
      range_list(0, outcomes.size),
      entry => entry.counts_toward(share, ledger.masses, per),
      i => requests.get(i)?.family == share.family
        and is_popular_in(share.period, outcomes.get(i), ledger.masses, ledger.policy),
      request,
    )
  }
}

// Each item that is counted in `xs` is counted in `ys`, which also counts any that's at `extra`.
proof fn counts_fewer<A: Exact, B: Exact>(
  xs: [A],
  ys: [B],
  f: fn(A) -> Bool,
  g: fn(B) -> Bool,
  extra: Size,
) {
  require xs.size == ys.size, every i, x in xs { not f(x) or g(ys[i]) }
  require extra >= xs.size or (g(ys[extra]) and not f(xs[extra]))

  claim xs.count(f) + Int(extra < xs.size) <= ys.count(g)

  if xs.size > 0 {
    counts_fewer(xs[..xs.size - 1], ys[..ys.size - 1], f, g, extra)
  }
}
