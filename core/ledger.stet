// Keeps track of each resource's capacity, and of who holds how much of it.

import ./bundles { Bundle, Count, amount_of }
import ./problems { Problem }

// After a shrink, `held` may be more than `capacity`.
pub data Usage { capacity: Count, held: Count = 0 }

pub data Holder { name: Text, bundle: Bundle }

// A bundle as it was granted or added to the grant `id`, and how the resources stood just before.
// It went ahead of the waiters whose ids are less than `place`.
pub data PastGrant { id: Int, place: Int, bundle: Bundle, before: Map<Text, Usage> }

// A grant's key is the id of the request that it answers.
pub type Ledger {
  pub readonly resources: Map<Text, Usage> = Map(),
  pub readonly grants: Map<Int, Holder> = Map(),
  pub readonly history: ProofOnly<List<PastGrant>> = proof_only([]),  // Every grant ever made.
}
  // Nothing is held that the history doesn't show.
  claim every id, holder in @grants {
    (any past in @history { past.id == id }) and every resource: Text {
      amount_of(holder.bundle, resource) <= ever_granted(@history, id, resource)
    }
  }

  // The running totals are right, so no unit is lost or returned twice.
  claim every resource: Text {
    held_in(@resources, resource)
      == @grants.values().sum(holder => amount_of(holder.bundle, resource))
  }

spec fn ever_granted(history: [PastGrant], id: Int, resource: Str) -> Int {
  history.sum(past => if past.id == id { amount_of(past.bundle, resource) } else { 0 })
}

spec fn held_in(resources: Map<Text, Usage>, resource: Str) -> Int {
  resources.get(resource)?.held else 0
}

pub spec fn free_in(resources: Map<Text, Usage>, resource: Str) -> Int {
  max((resources.get(resource)?.capacity else 0) - held_in(resources, resource), 0)
}

pub fn Ledger.new() -> Ledger { Ledger {} }

// A resource that doesn't exist has no capacity.
pub fn Ledger.capacity(self, resource: Str) -> Count {
  claim result == if @resources.has(resource) { @resources[resource].capacity } else { 0 }

  @resources.get(resource)?.capacity else 0
}

pub fn Ledger.held(self, resource: Str) -> Count {
  claim result == held_in(@resources, resource)

  @resources.get(resource)?.held else 0
}

// After a shrink this is 0, until enough has come back.
pub fn Ledger.free(self, resource: Str) -> Count {
  claim result == free_in(@resources, resource)

  usage = @resources.get(resource) else return 0
  max(usage.capacity - usage.held, 0)
}

pub fn Ledger.has_room(self, resource: Str, amount: Int) -> Bool {
  claim result == (@held(resource) + amount <= @capacity(resource))

  usage = @resources.get(resource) else Usage { capacity: 0 }
  amount <= usage.capacity - usage.held
}

pub fn Ledger.fits(self, bundle: Bundle) -> Bool {
  bundle.all((resource, amount) => @has_room(resource, amount))
}

// Adds the resource if it's new.
pub fn Ledger.set_capacity(edit self, resource: Str, capacity: Count) {
  claim identical(@grants, old @grants) and identical(@history, old @history)
  claim every other: Text {
    @capacity(other) == (if other == resource { capacity } else { (old self).capacity(other) })
      and @held(other) == (old self).held(other)
  }

  @resources[resource] = Usage { capacity, held: @held(resource) }
}

pub fn Ledger.grant(edit self, id: Int, take holder: Holder) {
  proved require @fits(holder.bundle) and not @grants.has(id)
  claim identical(@grants.get(id), some(old holder))
  claim identical(
    @history,
    old @history
      + [PastGrant { id, place: id, bundle: (old holder).bundle, before: old @resources }],
  )
  claim every other: Int {
    other == id or identical(@grants.get(other), (old @grants).get(other))
  }

  claim every resource: Text {
    @capacity(resource) == (old self).capacity(resource)
      and @held(resource) == (old self).held(resource) + amount_of((old holder).bundle, resource)
  }

  @history =
    proof_only(@history + [PastGrant { id, place: id, bundle: holder.bundle, before: @resources }])
  hold(edit @resources, holder.bundle)
  @grants[id] = holder
}

// Adds to a grant. `place` is only for the history.
pub fn Ledger.take_more(edit self, id: Int, extra: Bundle, place: Int) {
  proved require @fits(extra) and @grants.has(id)
  claim @grants.get(id)?.name == (old @grants).get(id)?.name
  claim identical(
    @history,
    old @history + [PastGrant { id, place, bundle: extra, before: old @resources }],
  )
  claim every other: Int {
    other == id or identical(@grants.get(other), (old @grants).get(other))
  }

  claim every resource: Text {
    @capacity(resource) == (old self).capacity(resource)
      and @held(resource) == (old self).held(resource) + amount_of(extra, resource)
      and @held_by(id, resource) == (old self).held_by(id, resource) + amount_of(extra, resource)
  }

  @history = proof_only(@history + [PastGrant { id, place, bundle: extra, before: @resources }])
  bundles.add(edit @grants[id].bundle, extra)
  hold(edit @resources, extra)
}

// Returns part of a grant. The grant lasts until it's released, even if nothing is left of it.
pub fn Ledger.give_back(edit self, id: Int, part: Bundle) fails Problem {
  claim fails == any resource, amount in part { amount > (old self).held_by(id, resource) }
  claim if fails { identical(self, old self) }
  claim @grants.get(id)?.name == (old @grants).get(id)?.name and identical(@history, old @history)
  claim every other: Int {
    other == id or identical(@grants.get(other), (old @grants).get(other))
  }

  claim every resource: Text { @capacity(resource) == (old self).capacity(resource) }
  claim if succeeds {
    every resource: Text {
      @held_by(id, resource) == (old self).held_by(id, resource) - amount_of(part, resource)
        and @held(resource) == (old self).held(resource) - amount_of(part, resource)
    }
  }

  for resource, amount in part {
    if amount > @held_by(id, resource) { fail Problem.not_held(resource) }
  }

  edit holder = @grants.get(id) else return
  bundles.subtract(edit holder.bundle, part)
  put_back(edit @resources, part)
}

pub fn Ledger.held_by(self, id: Int, resource: Str) -> Count {
  if @grants.get(id) is some(holder) { amount_of(holder.bundle, resource) } else { 0 }
}

// Returns all that's left of a grant. It does nothing if there's no such grant.
pub fn Ledger.release(edit self, id: Int) {
  claim not @grants.has(id) and identical(@history, old @history)
  claim every other: Int {
    other == id or identical(@grants.get(other), (old @grants).get(other))
  }

  claim every resource: Text {
    @capacity(resource) == (old self).capacity(resource)
      and @held(resource) == (old self).held(resource) - (old self).held_by(id, resource)
  }

  holder = @grants.swap_remove(id) else return
  put_back(edit @resources, holder.bundle)
}

fn hold(edit resources: Map<Text, Usage>, bundle: Bundle) {
  proved require every resource, amount in bundle { amount <= free_in(resources, resource) }
  claim every resource: Text {
    held_in(resources, resource) == held_in(old resources, resource) + amount_of(bundle, resource)
      and resources.get(resource)?.capacity == (old resources).get(resource)?.capacity
  }

  for resource, amount in bundle { resources[resource].held += amount }
}

fn put_back(edit resources: Map<Text, Usage>, bundle: Bundle) {
  proved require every resource, amount in bundle { amount <= held_in(resources, resource) }
  claim every resource: Text {
    held_in(resources, resource) == held_in(old resources, resource) - amount_of(bundle, resource)
      and resources.get(resource)?.capacity == (old resources).get(resource)?.capacity
  }

  for resource, amount in bundle { resources[resource].held -= amount }
}

pub proof fn has_a_holder(ledger: Ledger, resource: Str) {
  require ledger.held(resource) > 0
  claim any _, holder in ledger.grants { holder.bundle.has(resource) }
}
