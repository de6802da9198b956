// The terms of competing and blocking, in which the claims about waiters are written.

part of waiters

// What's saved of the resource for this waiter, which is nothing while it can still be passed.
pub spec fn Waiter.saved(self, resource: Str) -> Saved? {
  if @passes < @allowance { return none }
  wanted = try @bundle.get(resource)
  if @lends { :amount(wanted) } else { :all }
}

// Whether a later request for this much of the resource competes with the waiter for it.
pub spec fn Waiter.competes_for(
  self,
  resources: Map<Text, Usage>,
  resource: Str,
  amount: Int,
) -> Bool {
  @bundle.get(resource) is some(wanted)
    and (not @lends or free_in(resources, resource) - amount < wanted)
}

pub spec fn Waiter.competes_with(self, resources: Map<Text, Usage>, later: Bundle) -> Bool {
  any resource, amount in later { @competes_for(resources, resource, amount) }
}

pub spec fn Waiter.holds_up(self, ledger: Ledger, resource: Str, amount: Int) -> Bool {
  @passes >= @allowance and @competes_for(ledger.resources, resource, amount)
}

pub spec fn is_same_request(a: Waiter, b: Waiter) -> Bool {
  a.id == b.id
    and a.name == b.name
    and identical(a.bundle, b.bundle)
    and a.allowance == b.allowance
    and a.lends == b.lends
}

// Some of the bundle isn't free, or is being saved for a waiter that's earlier than `id`.
pub spec fn Waiters.is_blocked(self, ledger: Ledger, id: Int, bundle: Bundle) -> Bool {
  any resource, amount in bundle { @is_blocked_by(ledger, id, resource, amount) }
}

pub spec fn Waiters.is_blocked_by(
  self,
  ledger: Ledger,
  id: Int,
  resource: Str,
  amount: Int,
) -> Bool {
  ledger.held(resource) + amount > ledger.capacity(resource) or any _, earlier in @by_id {
    earlier.id < id and earlier.holds_up(ledger, resource, amount)
  }
}

// The waiter with this id wants the resource, and can't have it yet.
pub spec fn Waiters.waits_for(self, ledger: Ledger, id: Int, resource: Str) -> Bool {
  @by_id.get(id) is some(waiter)
    and waiter.bundle.get(resource) is some(amount)
    and @is_blocked_by(ledger, id, resource, amount)
}
