// The terms in which the line's claims are written.

part of line

// Whatever was granted between the two ledgers left each of its resources within its capacity.
pub spec fn grants_within_capacity(before: Ledger, after: Ledger) -> Bool {
  every id, holder in after.grants {
    before.grants.has(id)
      or every resource, _ in holder.bundle { after.held(resource) <= after.capacity(resource) }
  }
}

// Every grant is exactly as it was, unless it's the caller's own.
pub spec fn keeps_grants(before: Ledger, after: Ledger, own_id: Int?) -> Bool {
  every id, holder in before.grants {
    own_id == id or identical(after.grants.get(id), some(holder))
  }
}

pub spec fn keeps_capacities(before: Ledger, after: Ledger, resized: Str?) -> Bool {
  every resource: Text {
    resized == resource or after.capacity(resource) == before.capacity(resource)
  }
}

// No capacity has changed, and only what fits has been added to what's held.
spec fn only_grants(before: Ledger, after: Ledger) -> Bool {
  every resource: Text {
    after.capacity(resource) == before.capacity(resource)
      and (after.held(resource) == before.held(resource)
        or before.held(resource) < after.held(resource) <= after.capacity(resource))
  }
}

// The request has its whole bundle, or is still waiting for it on the same terms.
pub spec fn Line.serves(self, request: Waiter) -> Bool {
  if @ledger.grants.get(request.id) is some(holder) {
    holder.name == request.name and identical(holder.bundle, request.bundle)
  } else {
    any waiter in @waiters { is_same_request(waiter, request) }
  }
}

spec fn is_same_request(a: Waiter, b: Waiter) -> Bool {
  a.id == b.id and a.name == b.name and identical(a.bundle, b.bundle) and a.allowance == b.allowance
}

pub spec fn Line.is_waiting(self, id: Int) -> Bool {
  any waiter in @waiters { waiter.id == id }
}

pub spec fn Line.knows(self, id: Int) -> Bool { @ledger.grants.has(id) or @is_waiting(id) }

// No request has appeared, apart from the caller's own.
pub spec fn adds_only(before: Line, after: Line, own_id: Int?) -> Bool {
  every id: Int {
    if after.knows(id) { before.knows(id) or own_id == id }
  }
}

spec fn is_in_order(waiters: [Waiter]) -> Bool {
  every later in 0..waiters.size {
    every earlier in 0..later { waiters[earlier].id < waiters[later].id }
  }
}

spec fn Line.may_admit(self, request: Waiter) -> Bool {
  request.id < @next_id
    and is_possible(@ledger, request.bundle)
    and request.passes == times_passed(@ledger, request)
    and request.passes <= request.allowance
    and not @ledger.grants.has(request.id)
    and every waiter in @waiters { waiter.id < request.id }
}

// This counts the grants themselves, and doesn't rely on the waiter's own counter.
spec fn times_passed(ledger: Ledger, waiter: Waiter) -> Int {
  ledger.history.count(past => past.0 > waiter.id and bundles.overlap(past.1, waiter.bundle))
}

spec fn Waiter.saves(self, resource: Str) -> Bool {
  @passes >= @allowance and @bundle.has(resource)
}

spec fn is_saved(waiters: [Waiter], resource: Str) -> Bool {
  any waiter in waiters { waiter.saves(resource) }
}

spec fn lacks_room(ledger: Ledger, bundle: Bundle) -> Bool {
  any resource, amount in bundle { ledger.held(resource) + amount > ledger.capacity(resource) }
}

// This much of the resource isn't held, and none of it is being saved for a waiter.
pub spec fn Line.is_free(self, resource: Str, amount: Int) -> Bool {
  amount == 0
    or (@ledger.held(resource) + amount <= @ledger.capacity(resource)
      and not is_saved(@waiters, resource))
}

spec fn Line.has_free(self, bundle: Bundle) -> Bool {
  every resource, amount in bundle { @is_free(resource, amount) }
}

spec fn is_possible(ledger: Ledger, bundle: Bundle) -> Bool {
  every resource, amount in bundle { amount <= ledger.capacity(resource) }
}

spec fn lists_new_grants(ids: [Int], before: Ledger, after: Ledger) -> Bool {
  has_no_repeats(ids) and every id: Int {
    ids.has(id) == (after.grants.has(id) and not before.grants.has(id))
  }
}

pub spec fn has_no_repeats(ids: [Int]) -> Bool {
  every later in 0..ids.size {
    every earlier in 0..later { ids[earlier] != ids[later] }
  }
}

// The line can't be stuck: if anyone is waiting, then someone holds what the first of them needs.
pub proof fn waits_only_for_holders(line: Line) {
  claim if line.waiters.first() is some(first) {
    any resource, _ in first.bundle { line.ledger.held(resource) > 0 }
  }
}
