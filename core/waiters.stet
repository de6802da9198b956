// Keeps those who are waiting, and says whether a request has to wait.

part fronts, passes, waiter_terms

import ./amount_index { AmountIndex }
import ./bundles { Bundle, Count, Listing, amount_of, listing }
import ./checklists { Checklists }
import ./filing { Filing, Saved }
import ./index { Index }
import ./ledger { Ledger, Usage, free_in }

// Ids go up in order of arrival. `passes` counts the later, competing requests that have been
// granted while this one waited.
pub data Waiter {
  id: Int,
  name: Text,
  bundle: Bundle,
  allowance: Count,
  lends: Bool = false,
  passes: Count = 0,
}

pub type Waiters {
  pub readonly by_id: Map<Int, Waiter> = Map(),
  filing: Filing = Filing(),  // Each waiter, under each of its resources.
  crowds: Index<Listing> = Index.new(),  // Each waiter, under its whole bundle.
  pub readonly watched: Map<Int, Text> = Map(),  // The resource that each front watches.
  fronts: AmountIndex = AmountIndex(),  // Each front, under that resource.
  checklists: Checklists = Checklists(),  // Where a front should look for the next one to watch.
}
  claim every id, waiter in @by_id { waiter.id == id }
  claim every resource: Text {
    every id: Int {
      @filing.wants(resource, id)
        == (@by_id.get(id) is some(waiter) and waiter.bundle.has(resource))
    }
  }
  claim every resource: Text {
    every id: Int {
      @filing.saved(resource, id) == @by_id.get(id)?.saved(resource)
    }
  }
  claim every id: Int {
    @watched.has(id)
      == (@by_id.get(id) is some(waiter) and @crowds.oldest(listing(waiter.bundle)) == id)
  }
  claim every id, resource in @watched {
    @by_id.get(id) is some(front) and front.bundle.has(resource)
  }
  claim every resource: Text {
    every id: Int {
      @fronts.get(resource, id)
        == if @watched.get(id) == resource { @by_id.get(id)?.bundle.get(resource) } else { none }
    }
  }
  claim every crowd: Listing {
    every id: Int {
      @crowds.has(crowd, id) == (@by_id.get(id) is some(waiter) and listing(waiter.bundle) == crowd)
    }
  }

pub fn Waiter.can_be_passed(self) -> Bool { @passes < @allowance }

// Whether a later request can have this much of the resource without competing with the waiter.
pub fn Waiter.spares(self, ledger: Ledger, resource: Str, amount: Count) -> Bool {
  claim result == not @competes_for(ledger.resources, resource, amount)

  wanted = @bundle.get(resource) else return true
  @lends and ledger.free(resource) - amount >= wanted
}

pub fn Waiters.new() -> Waiters {
  claim result.by_id.is_empty()

  Waiters {}
}

// `obstacle` is a resource that blocks the waiter.
pub fn Waiters.add(edit self, take waiter: Waiter, obstacle: Str) {
  // This isn't a `proved require` because `stet test --thorough` makes up other text for
  // `obstacle`, and only leaves out what a plain `require` rules out. The one real caller is proved
  // to meet it.
  require waiter.bundle.has(obstacle)
  proved require every id, _ in @by_id { id < waiter.id }
  claim every id: Int {
    identical(
      @by_id.get(id),
      if id == (old waiter).id { some(old waiter) } else { (old @by_id).get(id) },
    )
  }

  claim every id, resource in @watched {
    (old @watched).get(id) == resource or (id == (old waiter).id and resource == obstacle)
  }

  id = waiter.id
  crowd = listing(waiter.bundle)
  if @crowds.oldest(crowd) is none {
    watch(edit @watched, edit @fronts, waiter.bundle, id, obstacle)
  }

  @crowds.add(crowd, id)
  @filing.file(waiter, is_new: true)
  @by_id[id] = waiter
}

// If it was its crowd's front, the next member takes over.
pub fn Waiters.remove(edit self, id: Int) -> Waiter {
  proved require @by_id.has(id)
  claim identical(result, (old @by_id)[id]) and not @by_id.has(id)
  claim every other: Int {
    other == id or identical(@by_id.get(other), (old @by_id).get(other))
  }

  claim every other, resource in @watched {
    (old @watched).get(other) == resource
      or (other > id
        and (old @watched).get(id) == resource
        and @by_id[other].bundle.get(resource) == result.bundle.get(resource))
  }

  waiter = @by_id.swap_remove(id) else never
  crowd = listing(waiter.bundle)
  @crowds.remove(crowd, id)
  if @watched.swap_remove(id) is some(resource) {
    if @crowds.oldest(crowd) is some(next) {
      proof bundles.same_listing_means_same_amounts(waiter.bundle, @by_id[next].bundle)
      watch(edit @watched, edit @fronts, waiter.bundle, next, resource)
    }

    @fronts.remove(resource, id)
    @checklists.forget(id, waiter.bundle)
  }

  @filing.unfile(waiter)
  waiter
}

pub fn Waiters.anyone_wants(self, resource: Text) -> Bool {
  claim result == any _, waiter in @by_id { waiter.bundle.has(resource) }

  @filing.is_wanted(resource)
}

// Returns a resource for which the request with this id has to wait, or none if it needn't wait.
pub fn Waiters.obstacle(self, ledger: Ledger, id: Int, bundle: Bundle) -> Text? {
  claim (result is not none) == @is_blocked(ledger, id, bundle)
  claim if result is some(resource) {
    bundle.get(resource) is some(amount) and @is_blocked_by(ledger, id, resource, amount)
  }

  for resource, amount in bundle {
    if amount > @available(ledger, resource, id) { return resource }
  }

  none
}

// The most of the resource that a request with this id could have without waiting.
pub fn Waiters.available(self, ledger: Ledger, resource: Text, id: Int) -> Count {
  claim result <= free_in(ledger.resources, resource)
  claim every amount: Int {
    if amount > 0 {
      (amount > result) == @is_blocked_by(ledger, id, resource, amount)
    }
  }

  match @filing.saved_before(resource, id) {
    :all => 0
    :amount(saved) => max(ledger.free(resource) - saved, 0)
  }
}
