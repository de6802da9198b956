// The terms in which the line's claims are written.

part of line

// Whatever was granted or added to a grant between the two ledgers left each of its resources
// within its capacity.
pub spec fn grants_within_capacity(before: Ledger, after: Ledger) -> Bool {
  every id, holder in after.grants {
    every resource, amount in holder.bundle {
      amount <= before.held_by(id, resource) or after.held(resource) <= after.capacity(resource)
    }
  }
}

// Every grant is exactly as it was, unless it's the caller's own.
pub spec fn keeps_grants(before: Ledger, after: Ledger, own_id: Int?) -> Bool {
  every id, holder in before.grants {
    own_id == id or identical(after.grants.get(id), some(holder))
  }
}

pub spec fn keeps_capacities(before: Ledger, after: Ledger, resized: Str?) -> Bool {
  every resource: Text {
    resized == resource or after.capacity(resource) == before.capacity(resource)
  }
}

// No capacity has changed, and only what fits has been added to what's held.
spec fn only_grants(before: Ledger, after: Ledger) -> Bool {
  every resource: Text {
    after.capacity(resource) == before.capacity(resource)
      and (after.held(resource) == before.held(resource)
        or before.held(resource) < after.held(resource) <= after.capacity(resource))
  }
}

// The request has its whole bundle, or is still waiting for it on the same terms.
pub spec fn Line.is_granted_or_waiting(self, request: Waiter) -> Bool {
  is_granted_or_waiting_in(@ledger, @waiters, request)
}

spec fn is_granted_or_waiting_in(ledger: Ledger, waiters: Waiters, request: Waiter) -> Bool {
  if ledger.grants.get(request.id) is some(holder) {
    holder.name == request.name and identical(holder.bundle, request.bundle)
  } else {
    waiters.by_id.get(request.id) is some(waiter) and is_same_request(waiter, request)
  }
}

pub spec fn Line.is_waiting(self, id: Int) -> Bool { @waiters.by_id.has(id) }

pub spec fn Line.knows(self, id: Int) -> Bool { @ledger.grants.has(id) or @is_waiting(id) }

// No request has appeared, apart from the caller's own.
pub spec fn adds_only(before: Line, after: Line, own_id: Int?) -> Bool {
  every id: Int {
    if after.knows(id) { before.knows(id) or own_id == id }
  }
}

spec fn is_in_good_standing(ledger: Ledger, waiter: Waiter) -> Bool {
  not ledger.grants.has(waiter.id)
    and is_possible(ledger, waiter.bundle)
    and times_passed(ledger, waiter) <= waiter.allowance
    and waiter.passes == times_passed(ledger, waiter)
}

spec fn all_are_blocked(ledger: Ledger, waiters: Waiters) -> Bool {
  every id, waiter in waiters.by_id { waiters.is_blocked(ledger, id, waiter.bundle) }
}

spec fn all_watch_obstacles(ledger: Ledger, waiters: Waiters) -> Bool {
  every id, resource in waiters.watched { waiters.waits_for(ledger, id, resource) }
}

// Each front that's no longer blocked by what it watches will be looked at.
spec fn misses_nobody(agenda: Agenda, ledger: Ledger, waiters: Waiters) -> Bool {
  every id, resource in waiters.watched {
    waiters.waits_for(ledger, id, resource) or agenda.covers(resource, id)
  }
}

// Nothing has happened but that some waiters were granted, within the rules.
spec fn only_serves(before: Ledger, waiting: Waiters, after: Ledger, left: Waiters) -> Bool {
  grants_within_capacity(before, after)
    and keeps_grants(before, after, none)
    and only_grants(before, after)
    and before.history.is_prefix_of(after.history)
    and (every past in after.history {
      before.history.has(past) or (waiting.by_id.has(past.id) and past.place == past.id)
    })
    and (every id, _ in after.grants { before.grants.has(id) or waiting.by_id.has(id) })
    and (every _, waiter in waiting.by_id { is_granted_or_waiting_in(after, left, waiter) })
    and every id, waiter in left.by_id {
      waiting.by_id.has(id) and is_in_good_standing(after, waiter)
    }
}

// This counts the grants themselves, and doesn't rely on the waiter's own counter.
pub spec fn times_passed(ledger: Ledger, waiter: Waiter) -> Int {
  ledger.history.count(
    past => past.place > waiter.id and waiter.competes_with(past.before, past.bundle)
  )
}

// Granting a bundle that isn't blocked, and counting its passes, leaves each waiter in good
// standing and helps none of them.
proof fn passing_keeps_the_rules(
  before: Ledger,
  waiting: Waiters,
  after: Ledger,
  left: Waiters,
  place: Int,
  bundle: Bundle,
) {
  require every _, waiter in waiting.by_id { is_in_good_standing(before, waiter) }
  require not waiting.is_blocked(before, place, bundle)
  require after.history.last() is some(past)
    and past.place == place
    and identical(past.bundle, bundle)
    and identical(past.before, before.resources)
    and identical(after.history, before.history + [past])
  require every resource: Text {
    after.capacity(resource) == before.capacity(resource)
      and after.held(resource) == before.held(resource) + amount_of(bundle, resource)
  }

  require every id: Int { left.by_id.has(id) == waiting.by_id.has(id) }
  require every id, waiter in waiting.by_id {
    not after.grants.has(id)
      and is_same_request(left.by_id[id], waiter)
      and left.by_id[id].passes
        == waiter.passes + Int(id < place and waiter.competes_with(before.resources, bundle))
  }

  claim every _, waiter in left.by_id { is_in_good_standing(after, waiter) }
  claim every id, waiter in left.by_id {
    if waiting.is_blocked(before, id, waiter.bundle) { left.is_blocked(after, id, waiter.bundle) }
  }

  claim every id, resource in waiting.watched {
    if waiting.waits_for(before, id, resource) { left.waits_for(after, id, resource) }
  }

  prove every resource: Text {
    free_in(after.resources, resource) <= free_in(before.resources, resource)
  }

  prove every other, waiter in left.by_id {
    times_passed(after, waiter)
      == times_passed(before, waiter)
        + Int(other < place and waiter.competes_with(before.resources, bundle))
  }

  prove every other, waiter in left.by_id {
    times_passed(before, waiter) == times_passed(before, waiting.by_id[other])
  } by {
    same_request_is_passed_as_often(before, waiter, waiting.by_id[other])
  }

  prove every _, waiter in left.by_id { waiter.passes == times_passed(after, waiter) }
  prove every other, earlier in waiting.by_id {
    if other < place and earlier.competes_with(before.resources, bundle) {
      earlier.passes < earlier.allowance
    }
  }

  prove every _, waiter in left.by_id { waiter.passes <= waiter.allowance }
  prove every _, waiter in left.by_id { is_possible(after, waiter.bundle) }
  prove every other, earlier in waiting.by_id {
    every resource: Text {
      every amount: Int {
        if earlier.holds_up(before, resource, amount) {
          left.by_id[other].holds_up(after, resource, amount)
        }
      }
    }
  }
}

proof fn same_request_is_passed_as_often(ledger: Ledger, a: Waiter, b: Waiter) {
  require is_same_request(a, b)
  claim times_passed(ledger, a) == times_passed(ledger, b)
}

// This much of the resource isn't held, and none of it is being saved for a waiter.
pub spec fn Line.is_available(self, resource: Str, amount: Int) -> Bool {
  amount == 0
    or (@ledger.held(resource) + amount <= @ledger.capacity(resource)
      and not any _, waiter in @waiters.by_id { waiter.holds_up(@ledger, resource, amount) })
}

spec fn Line.is_all_available(self, bundle: Bundle) -> Bool {
  every resource, amount in bundle { @is_available(resource, amount) }
}

spec fn is_possible(ledger: Ledger, bundle: Bundle) -> Bool {
  every resource, amount in bundle { amount <= ledger.capacity(resource) }
}

spec fn lists_new_grants(ids: [Int], before: Ledger, after: Ledger) -> Bool {
  has_no_repeats(ids) and every id: Int {
    ids.has(id) == (after.grants.has(id) and not before.grants.has(id))
  }
}

pub spec fn has_no_repeats(ids: [Int]) -> Bool {
  every later in 0..ids.size {
    every earlier in 0..later { ids[earlier] != ids[later] }
  }
}

// The line can't be stuck: if anyone is waiting, then someone holds what the first of them needs.
pub proof fn waits_only_for_holders(line: Line) {
  claim every id, first in line.waiters.by_id {
    if every other, _ in line.waiters.by_id { id <= other } {
      any resource, _ in first.bundle { line.ledger.held(resource) > 0 }
    }
  }
}
