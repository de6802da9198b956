// Keeps track of each resource's capacity, and of who holds how much of it.

import ./bundles { Bundle, Count, amount_of }
import ./problems { Problem }

// After a shrink, `held` may be more than `capacity`.
pub data Usage { capacity: Count, held: Count = 0 }

pub data Holder { name: Text, bundle: Bundle }

// A grant's key is the id of the request that it answers.
pub type Ledger {
  pub readonly resources: Map<Text, Usage> = Map(),
  pub readonly grants: Map<Int, Holder> = Map(),
}

pub fn Ledger.new() -> Ledger { Ledger {} }

// A resource that doesn't exist has no capacity.
pub fn Ledger.capacity(self, resource: Str) -> Count { @resources.get(resource)?.capacity else 0 }

pub fn Ledger.held(self, resource: Str) -> Count { @resources.get(resource)?.held else 0 }

pub fn Ledger.has_room(self, resource: Str, amount: Int) -> Bool {
  amount <= @capacity(resource) - @held(resource)
}

pub fn Ledger.fits(self, bundle: Bundle) -> Bool {
  bundle.all((resource, amount) => @has_room(resource, amount))
}

// Adds the resource if it's new.
pub fn Ledger.set_capacity(edit self, resource: Str, capacity: Count) {
  @resources[resource] = Usage { capacity, held: @held(resource) }
}

pub fn Ledger.grant(edit self, id: Int, take holder: Holder) {
  proved require @fits(holder.bundle) and not @grants.has(id)

  for resource, amount in holder.bundle { usage_of(edit @resources, resource).held += amount }
  @grants[id] = holder
}

// Returns part of a grant. The grant lasts until it's released, even if nothing is left of it.
pub fn Ledger.give_back(edit self, id: Int, part: Bundle) fails Problem {
  for resource, amount in part {
    if amount > @held_by(id, resource) { fail Problem.not_held(resource) }
  }

  edit holder = @grants.get(id) else return
  for resource, amount in part {
    usage_of(edit @resources, resource).held -= amount
    left = amount_of(holder.bundle, resource) - amount
    if left == 0 { _ = holder.bundle.swap_remove(resource) } else { holder.bundle[resource] = left }
  }
}

pub fn Ledger.held_by(self, id: Int, resource: Str) -> Count {
  if @grants.get(id) is some(holder) { amount_of(holder.bundle, resource) } else { 0 }
}

// Returns all that's left of a grant. It does nothing if there's no such grant.
pub fn Ledger.release(edit self, id: Int) {
  holder = @grants.swap_remove(id) else return
  for resource, amount in holder.bundle { usage_of(edit @resources, resource).held -= amount }
}

fn usage_of(resources: Map<Text, Usage>, resource: Str) -> edit Usage {
  resources.get(resource) else panic("only resources that exist are granted")
}
