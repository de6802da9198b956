// Keeps those who are waiting, filed by what they want, so that a question about one resource never
// involves the waiters for another.
//
// Those who want the same bundle are a crowd, and its oldest member is its front. Whatever blocks
// the front blocks the rest too, so a search for someone to grant only looks at fronts.

import ./bundles { Bundle, Count, Listing, listing }
import ./index { Index }
import ./ledger { Ledger, Usage, free_in }
import ./ranges

// Ids go up in order of arrival. `passes` counts the later, competing requests that have been
// granted while this one waited.
pub data Waiter {
  id: Int,
  name: Text,
  bundle: Bundle,
  allowance: Count,
  lends: Bool = false,
  passes: Count = 0,
}

pub type Waiters {
  pub readonly by_id: Map<Int, Waiter> = Map(),
  wanting: Index<Text> = Index.new(),    // Each waiter, under each of its resources.
  saving: Index<Text> = Index.new(),     // The same for those who can't be passed and don't lend.
  fronts: Index<Text> = Index.new(),     // The same for just the front of each crowd.
  crowds: Index<Listing> = Index.new(),  // Each waiter, under its whole bundle.

  // Each lender that can't be passed, under each of its resources and the ranges around its amount.
  reserving: Index<(Text, Int)> = Index.new(),
}
  claim every id, waiter in @by_id { waiter.id == id }
  claim every resource: Text {
    every id: Int {
      @wanting.has(resource, id) == (@by_id.get(id) is some(waiter) and waiter.bundle.has(resource))
    }
  }
  claim every resource: Text {
    every id: Int {
      @saving.has(resource, id) == (@by_id.get(id) is some(waiter) and waiter.saves(resource))
    }
  }
  claim every resource: Text {
    every id: Int {
      @fronts.has(resource, id)
        == (@by_id.get(id) is some(waiter)
          and waiter.bundle.has(resource)
          and @crowds.oldest(listing(waiter.bundle)) == id)
    }
  }
  claim every key: (Text, Int) {
    every id: Int {
      @reserving.has(key, id) == (@by_id.get(id) is some(waiter) and waiter.reserves(key))
    }
  }
  claim every crowd: Listing {
    every id: Int {
      @crowds.has(crowd, id) == (@by_id.get(id) is some(waiter) and listing(waiter.bundle) == crowd)
    }
  }

spec fn Waiter.saves(self, resource: Str) -> Bool {
  @passes >= @allowance and not @lends and @bundle.has(resource)
}

// How much of the resource has to be left free for it, if it lends.
spec fn Waiter.reserved(self, resource: Str) -> Int {
  if @passes >= @allowance and @lends { bundles.amount_of(@bundle, resource) } else { 0 }
}

spec fn Waiter.reserves(self, key: (Text, Int)) -> Bool {
  @passes >= @allowance and @lends and has_range(@bundle, key)
}

spec fn has_range(bundle: Bundle, key: (Text, Int)) -> Bool {
  bundle.get(key.0) is some(amount) and ranges.contains(key.1, amount)
}

// Whether a later request for this much of the resource competes with the waiter for it.
pub spec fn Waiter.competes_for(
  self,
  resources: Map<Text, Usage>,
  resource: Str,
  amount: Int,
) -> Bool {
  @bundle.get(resource) is some(wanted)
    and (not @lends or free_in(resources, resource) - amount < wanted)
}

pub spec fn Waiter.competes_with(self, resources: Map<Text, Usage>, later: Bundle) -> Bool {
  any resource, amount in later { @competes_for(resources, resource, amount) }
}

pub spec fn Waiter.holds_up(self, ledger: Ledger, resource: Str, amount: Int) -> Bool {
  @passes >= @allowance and @competes_for(ledger.resources, resource, amount)
}

pub spec fn is_same_request(a: Waiter, b: Waiter) -> Bool {
  a.id == b.id
    and a.name == b.name
    and identical(a.bundle, b.bundle)
    and a.allowance == b.allowance
    and a.lends == b.lends
}

// Some of the bundle isn't free, or is being saved for a waiter that's earlier than `id`.
pub spec fn Waiters.is_blocked(self, ledger: Ledger, id: Int, bundle: Bundle) -> Bool {
  any resource, amount in bundle {
    ledger.held(resource) + amount > ledger.capacity(resource) or any _, earlier in @by_id {
      earlier.id < id and earlier.holds_up(ledger, resource, amount)
    }
  }
}

pub fn Waiter.can_be_passed(self) -> Bool { @passes < @allowance }

// Whether a later request can have this much of the resource without competing with the waiter.
pub fn Waiter.spares(self, ledger: Ledger, resource: Str, amount: Count) -> Bool {
  claim result == not @competes_for(ledger.resources, resource, amount)

  wanted = @bundle.get(resource) else return true
  @lends and ledger.free(resource) - amount >= wanted
}

fn Waiter.spares_all(self, ledger: Ledger, bundle: Bundle) -> Bool {
  claim result == not @competes_with(ledger.resources, bundle)

  bundle.all((resource, amount) => @spares(ledger, resource, amount))
}

pub fn Waiters.new() -> Waiters {
  claim result.by_id.is_empty()

  Waiters {}
}

pub fn Waiters.add(edit self, take waiter: Waiter) {
  proved require every id, _ in @by_id { id < waiter.id }
  claim every id: Int {
    identical(
      @by_id.get(id),
      if id == (old waiter).id { some(old waiter) } else { (old @by_id).get(id) },
    )
  }

  id = waiter.id
  crowd = listing(waiter.bundle)
  if @crowds.oldest(crowd) is none { file(edit @fronts, waiter.bundle, id) }
  @crowds.add(crowd, id)
  file(edit @wanting, waiter.bundle, id)
  if not waiter.can_be_passed() { start_saving(edit @saving, edit @reserving, waiter) }
  @by_id[id] = waiter
}

// If it was its crowd's front, the next member takes over.
pub fn Waiters.remove(edit self, id: Int) -> Waiter {
  proved require @by_id.has(id)
  claim identical(result, (old @by_id)[id]) and not @by_id.has(id)
  claim every other: Int {
    other == id or identical(@by_id.get(other), (old @by_id).get(other))
  }

  waiter = @by_id.swap_remove(id) else never
  crowd = listing(waiter.bundle)
  was_front = @crowds.oldest(crowd) == id
  @crowds.remove(crowd, id)
  if was_front {
    if @crowds.oldest(crowd) is some(next) {
      proof bundles.same_listing_means_same_amounts(waiter.bundle, @by_id[next].bundle)
      file(edit @fronts, waiter.bundle, next)
    }

    unfile(edit @fronts, waiter.bundle, id)
  }

  unfile(edit @wanting, waiter.bundle, id)
  if not waiter.can_be_passed() { stop_saving(edit @saving, edit @reserving, waiter) }
  waiter
}

pub fn Waiters.anyone_wants(self, resource: Text) -> Bool {
  claim result == any _, waiter in @by_id { waiter.bundle.has(resource) }

  @wanting.oldest(resource) is not none
}

// Whether the request with this id has to wait for this bundle.
pub fn Waiters.must_wait(self, ledger: Ledger, id: Int, bundle: Bundle) -> Bool {
  claim result == @is_blocked(ledger, id, bundle)

  not ledger.fits(bundle) or bundle.any((resource, amount) => {
    @is_saved_before(resource, id)
      or (not @reserving.is_empty()
        and @reserves_more_than(resource, ledger.free(resource) - amount, id))
  })
}

// Whether all of the resource is saved for an earlier waiter, which is one that doesn't lend.
pub fn Waiters.is_saved_before(self, resource: Text, id: Int) -> Bool {
  claim result == any _, earlier in @by_id { earlier.id < id and earlier.saves(resource) }

  @saving.oldest(resource) is some(saver) and saver < id
}

// Whether an earlier lender that can't be passed wants more of the resource than is `left`.
fn Waiters.reserves_more_than(self, resource: Str, left: Count, id: Int) -> Bool {
  claim result == any _, earlier in @by_id { earlier.id < id and earlier.reserved(resource) > left }

  prove every _, lender in @by_id {
    if lender.passes >= lender.allowance and lender.lends and lender.bundle.has(resource) {
      @reserving.has((resource, ranges.whole), lender.id)
    }
  }

  // Usually there's no such lender for any amount, which takes just one lookup.
  @is_reserved_before(resource, ranges.whole, id)
    and ranges.above(left).any(range => @is_reserved_before(resource, range, id))
}

fn Waiters.is_reserved_before(self, resource: Str, range: Int, id: Int) -> Bool {
  claim result
    == any _, earlier in @by_id { earlier.id < id and earlier.reserves((resource, range)) }

  @reserving.oldest((copy resource, range)) is some(lender) and lender < id
}

// The most of the resource that a request with this id could have without waiting.
pub fn Waiters.available(self, ledger: Ledger, resource: Text, id: Int) -> Count {
  claim result <= free_in(ledger.resources, resource)
  claim every amount in 1..=free_in(ledger.resources, resource) {
    (amount > result) == any _, earlier in @by_id {
      earlier.id < id and earlier.holds_up(ledger, resource, amount)
    }
  }

  if @is_saved_before(resource, id) { return 0 }
  max(ledger.free(resource) - @most_reserved_before(resource, id), 0)
}

// The most of the resource that any one earlier lender wants, of those that can't be passed.
fn Waiters.most_reserved_before(self, resource: Str, id: Int) -> Count {
  claim every _, earlier in @by_id {
    if earlier.id < id { earlier.reserved(resource) <= result }
  }

  claim result == 0
    or any _, earlier in @by_id { earlier.id < id and earlier.reserved(resource) == result }

  lenders = @reserving.before((resource, ranges.whole), id)
  prove every i, earlier in @by_id {
    lenders.has(i) == (i < id and earlier.reserved(resource) > 0)
  }

  var most: Count = 0
  for at, lender in lenders {
    invariant every i, earlier in @by_id {
      if lenders[..at].has(i) { earlier.reserved(resource) <= most }
    }

    invariant most == 0
      or any _, earlier in @by_id { earlier.id < id and earlier.reserved(resource) == most }

    most = max(most, @by_id[lender].bundle[resource])
  }

  most
}

// Returns the resource's next front whose bundle fits, from `start` on. The caller knows that all
// who are before `start` are blocked.
pub fn Waiters.next_that_fits(self, ledger: Ledger, resource: Text, start: Int) -> Int? {
  proved require every id, waiter in @by_id {
    id >= start or @is_blocked(ledger, id, waiter.bundle)
  }

  claim if result is some(id) {
    id >= start and @by_id.get(id) is some(waiter) and waiter.bundle.has(resource)
  }

  // It skips nobody who could be granted.
  claim every id, waiter in @by_id {
    if waiter.bundle.has(resource) and not @is_blocked(ledger, id, waiter.bundle) {
      result is some(next) and next <= id
    }
  }

  prove every id, waiter in @by_id {
    if waiter.bundle.has(resource) and not @is_blocked(ledger, id, waiter.bundle) {
      @crowds.oldest(listing(waiter.bundle)) is some(front)
        and start <= front <= id
        and @fronts.has(resource, front)
        and ledger.fits(@by_id[front].bundle)
    }
  } by {
    front_is_ready_too(self, ledger, id)
  }

  @fronts.find(resource, start, id => @by_id.get(id) is some(front) and ledger.fits(front.bundle))
}

// Whatever blocks a crowd's front blocks the rest of it too.
proof fn front_is_ready_too(waiters: Waiters, ledger: Ledger, id: Int) {
  require waiters.by_id.has(id)

  spec bundle = waiters.by_id[id].bundle

  require not waiters.is_blocked(ledger, id, bundle)

  claim waiters.crowds.oldest(listing(bundle)) is some(front)
    and front <= id
    and waiters.by_id.get(front) is some(first)
    and not waiters.is_blocked(ledger, front, first.bundle)
    and every resource, _ in bundle { waiters.fronts.has(resource, front) }

  if waiters.crowds.oldest(listing(bundle)) is some(front) {
    bundles.same_listing_means_same_amounts(bundle, waiters.by_id[front].bundle)
  }
}

// Counts a grant against the allowance of each earlier waiter that competes for its bundle. The
// ledger doesn't have that grant yet.
pub fn Waiters.count_pass(edit self, ledger: Ledger, granted: Int, bundle: Bundle) {
  proved require every id, waiter in @by_id {
    if id < granted and waiter.competes_with(ledger.resources, bundle) {
      waiter.passes < waiter.allowance
    }
  }

  claim every id: Int { @by_id.has(id) == (old @by_id).has(id) }
  claim every id, waiter in old @by_id {
    is_same_request(@by_id[id], waiter)
      and @by_id[id].passes
        == waiter.passes + Int(id < granted and waiter.competes_with(ledger.resources, bundle))
  }

  passed = @wanting_any_before(granted, bundle)
  for at, id in passed {
    invariant every i: Int { @by_id.has(i) == (old @by_id).has(i) }
    invariant every i, waiter in old @by_id {
      is_same_request(@by_id[i], waiter)
        and @by_id[i].passes
          == waiter.passes
            + Int(passed[..at].has(i) and waiter.competes_with(ledger.resources, bundle))
    }

    invariant every resource: Text {
      every i: Int {
        @saving.has(resource, i) == (@by_id.get(i) is some(waiter) and waiter.saves(resource))
      }
    }

    invariant every key: (Text, Int) {
      every i: Int {
        @reserving.has(key, i) == (@by_id.get(i) is some(waiter) and waiter.reserves(key))
      }
    }

    edit waiter = @by_id[id]
    if waiter.lends and waiter.spares_all(ledger, bundle) { continue }
    prove waiter.competes_with(ledger.resources, bundle)
    prove (old @by_id)[id].competes_with(ledger.resources, bundle)
    waiter.passes += 1
    if not waiter.can_be_passed() { start_saving(edit @saving, edit @reserving, waiter) }
  }
}

fn Waiters.wanting_any_before(self, end: Int, bundle: Bundle) -> List<Int> {
  claim every later in 0..result.size {
    every earlier in 0..later { result[earlier] < result[later] }
  }

  claim every id: Int {
    result.has(id)
      == (id < end and @by_id.get(id) is some(waiter) and bundles.overlap(bundle, waiter.bundle))
  }

  var ids = List<Int>()
  for resource, _ in bundle {
    invariant every id: Int {
      ids.has(id) == (id < end and any r, _ in bundle { not _rest.has(r) and @wanting.has(r, id) })
    }

    ids.append(@wanting.before(resource, end))
  }

  ids.sort()
  ids.dedup()
  ids
}

// Files a waiter whose allowance has run out.
fn start_saving(edit saving: Index<Text>, edit reserving: Index<(Text, Int)>, waiter: Waiter) {
  if waiter.lends {
    file_by_range(edit reserving, waiter.bundle, waiter.id)
  } else {
    file(edit saving, waiter.bundle, waiter.id)
  }
}

fn stop_saving(edit saving: Index<Text>, edit reserving: Index<(Text, Int)>, waiter: Waiter) {
  if waiter.lends {
    unfile_by_range(edit reserving, waiter.bundle, waiter.id)
  } else {
    unfile(edit saving, waiter.bundle, waiter.id)
  }
}

fn file_by_range(edit index: Index<(Text, Int)>, bundle: Bundle, id: Int) {
  claim every key: (Text, Int) {
    every i: Int {
      index.has(key, i) == ((old index).has(key, i) or (i == id and has_range(bundle, key)))
    }
  }

  keys = ranges_of(bundle)
  for at, key in keys {
    invariant every k: (Text, Int) {
      every i: Int {
        index.has(k, i) == ((old index).has(k, i) or (i == id and keys[..at].has(k)))
      }
    }

    index.add(key, id)
  }
}

fn unfile_by_range(edit index: Index<(Text, Int)>, bundle: Bundle, id: Int) {
  claim every key: (Text, Int) {
    every i: Int {
      index.has(key, i) == ((old index).has(key, i) and not (i == id and has_range(bundle, key)))
    }
  }

  keys = ranges_of(bundle)
  for at, key in keys {
    invariant every k: (Text, Int) {
      every i: Int {
        index.has(k, i) == ((old index).has(k, i) and not (i == id and keys[..at].has(k)))
      }
    }

    index.remove(key, id)
  }
}

fn ranges_of(bundle: Bundle) -> List<(Text, Int)> {
  claim every key: (Text, Int) { result.has(key) == has_range(bundle, key) }

  var keys = List<(Text, Int)>()
  for resource, amount in bundle {
    invariant every key: (Text, Int) {
      keys.has(key) == (has_range(bundle, key) and not _rest.has(key.0))
    }

    starts = ranges.around(amount)
    spec before = keys
    for at, start in starts {
      invariant every key: (Text, Int) {
        keys.has(key) == (before.has(key) or (key.0 == resource and starts[..at].has(key.1)))
      }

      keys.push((resource, start))
    }
  }

  keys
}

fn file(edit index: Index<Text>, bundle: Bundle, id: Int) {
  claim every resource: Text {
    every i: Int {
      index.has(resource, i) == ((old index).has(resource, i) or (i == id and bundle.has(resource)))
    }
  }

  for resource, _ in bundle {
    invariant every r: Text {
      every i: Int {
        index.has(r, i)
          == ((old index).has(r, i) or (i == id and bundle.has(r) and not _rest.has(r)))
      }
    }

    index.add(resource, id)
  }
}

fn unfile(edit index: Index<Text>, bundle: Bundle, id: Int) {
  claim every resource: Text {
    every i: Int {
      index.has(resource, i)
        == ((old index).has(resource, i) and not (i == id and bundle.has(resource)))
    }
  }

  for resource, _ in bundle {
    invariant every r: Text {
      every i: Int {
        index.has(r, i)
          == ((old index).has(r, i) and not (i == id and bundle.has(r) and not _rest.has(r)))
      }
    }

    index.remove(resource, id)
  }
}
