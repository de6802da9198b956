// Keeps those who are waiting, filed by what they want, so that a question about one resource never
// involves the waiters for another.
//
// Those who want the same bundle are a crowd, and its oldest member is its front. Whatever blocks
// the front blocks the rest too, so a search for someone to grant only looks at fronts.
//
// Each front watches one resource that blocks it, since it can't be granted until that one stops.
// So a search only meets the fronts that watch its resource, and of those just the ones that fit.

import ./amounts { Amounts }
import ./bundles { Bundle, Count, Listing, amount_of, listing }
import ./checklists { Checklists }
import ./index { Index }
import ./ledger { Ledger, Usage, free_in }

// Ids go up in order of arrival. `passes` counts the later, competing requests that have been
// granted while this one waited.
pub data Waiter {
  id: Int,
  name: Text,
  bundle: Bundle,
  allowance: Count,
  lends: Bool = false,
  passes: Count = 0,
}

pub type Waiters {
  pub readonly by_id: Map<Int, Waiter> = Map(),
  wanting: Index<Text> = Index.new(),  // Each waiter, under each of its resources.
  saving: Index<Text> = Index.new(),  // The same for those who can't be passed and don't lend.
  reserving: Amounts = Amounts(),  // The same for those who can't be passed and do lend.
  crowds: Index<Listing> = Index.new(),  // Each waiter, under its whole bundle.
  pub readonly watched: Map<Int, Text> = Map(),  // The resource that each front watches.
  fronts: Amounts = Amounts(),  // Each front, under that resource.
  checklists: Checklists = Checklists(),  // Where a front should look for the next one to watch.
}
  claim every id, waiter in @by_id { waiter.id == id }
  claim every resource: Text {
    every id: Int {
      @wanting.has(resource, id) == (@by_id.get(id) is some(waiter) and waiter.bundle.has(resource))
    }
  }
  claim every resource: Text {
    every id: Int {
      @saving.has(resource, id) == (@by_id.get(id) is some(waiter) and waiter.saves(resource))
    }
  }
  claim every id: Int {
    @watched.has(id)
      == (@by_id.get(id) is some(waiter) and @crowds.oldest(listing(waiter.bundle)) == id)
  }
  claim every id, resource in @watched {
    @by_id.get(id) is some(front) and front.bundle.has(resource)
  }
  claim every resource: Text {
    every id: Int {
      @fronts.get(resource, id)
        == if @watched.get(id) == resource { @by_id.get(id)?.bundle.get(resource) } else { none }
    }
  }
  claim every resource: Text {
    every id: Int {
      @reserving.get(resource, id) == @by_id.get(id)?.reserved(resource)
    }
  }
  claim every crowd: Listing {
    every id: Int {
      @crowds.has(crowd, id) == (@by_id.get(id) is some(waiter) and listing(waiter.bundle) == crowd)
    }
  }

spec fn Waiter.saves(self, resource: Str) -> Bool {
  @passes >= @allowance and not @lends and @bundle.has(resource)
}

// How much of the resource has to be left free for it, if it lends.
spec fn Waiter.reserved(self, resource: Str) -> Int? {
  if @passes >= @allowance and @lends { @bundle.get(resource) } else { none }
}

// Whether a later request for this much of the resource competes with the waiter for it.
pub spec fn Waiter.competes_for(
  self,
  resources: Map<Text, Usage>,
  resource: Str,
  amount: Int,
) -> Bool {
  @bundle.get(resource) is some(wanted)
    and (not @lends or free_in(resources, resource) - amount < wanted)
}

pub spec fn Waiter.competes_with(self, resources: Map<Text, Usage>, later: Bundle) -> Bool {
  any resource, amount in later { @competes_for(resources, resource, amount) }
}

pub spec fn Waiter.holds_up(self, ledger: Ledger, resource: Str, amount: Int) -> Bool {
  @passes >= @allowance and @competes_for(ledger.resources, resource, amount)
}

pub spec fn is_same_request(a: Waiter, b: Waiter) -> Bool {
  a.id == b.id
    and a.name == b.name
    and identical(a.bundle, b.bundle)
    and a.allowance == b.allowance
    and a.lends == b.lends
}

// Some of the bundle isn't free, or is being saved for a waiter that's earlier than `id`.
pub spec fn Waiters.is_blocked(self, ledger: Ledger, id: Int, bundle: Bundle) -> Bool {
  any resource, amount in bundle { @is_blocked_by(ledger, id, resource, amount) }
}

pub spec fn Waiters.is_blocked_by(
  self,
  ledger: Ledger,
  id: Int,
  resource: Str,
  amount: Int,
) -> Bool {
  ledger.held(resource) + amount > ledger.capacity(resource) or any _, earlier in @by_id {
    earlier.id < id and earlier.holds_up(ledger, resource, amount)
  }
}

// The waiter with this id wants the resource, and can't have it yet.
pub spec fn Waiters.waits_for(self, ledger: Ledger, id: Int, resource: Str) -> Bool {
  @by_id.get(id) is some(waiter)
    and waiter.bundle.get(resource) is some(amount)
    and @is_blocked_by(ledger, id, resource, amount)
}

pub fn Waiter.can_be_passed(self) -> Bool { @passes < @allowance }

// Whether a later request can have this much of the resource without competing with the waiter.
pub fn Waiter.spares(self, ledger: Ledger, resource: Str, amount: Count) -> Bool {
  claim result == not @competes_for(ledger.resources, resource, amount)

  wanted = @bundle.get(resource) else return true
  @lends and ledger.free(resource) - amount >= wanted
}

fn Waiter.spares_all(self, ledger: Ledger, bundle: Bundle) -> Bool {
  claim result == not @competes_with(ledger.resources, bundle)

  // A wide bundle may meet any number of narrow ones, so only the narrower is gone through.
  if bundle.size <= @bundle.size {
    bundle.all((resource, amount) => @spares(ledger, resource, amount))
  } else {
    @bundle.all(
      (resource, _) => not bundle.has(resource) or @spares(ledger, resource, bundle[resource])
    )
  }
}

pub fn Waiters.new() -> Waiters {
  claim result.by_id.is_empty()

  Waiters {}
}

// `obstacle` is a resource that blocks the waiter.
pub fn Waiters.add(edit self, take waiter: Waiter, obstacle: Str) {
  require waiter.bundle.has(obstacle)
  proved require every id, _ in @by_id { id < waiter.id }
  claim every id: Int {
    identical(
      @by_id.get(id),
      if id == (old waiter).id { some(old waiter) } else { (old @by_id).get(id) },
    )
  }

  claim every id, resource in @watched {
    (old @watched).get(id) == resource or (id == (old waiter).id and resource == obstacle)
  }

  id = waiter.id
  crowd = listing(waiter.bundle)
  if @crowds.oldest(crowd) is none {
    watch(edit @watched, edit @fronts, waiter.bundle, id, obstacle)
  }

  @crowds.add(crowd, id)
  file(edit @wanting, waiter.bundle, id)
  if not waiter.can_be_passed() { start_saving(edit @saving, edit @reserving, waiter) }
  @by_id[id] = waiter
}

// If it was its crowd's front, the next member takes over.
pub fn Waiters.remove(edit self, id: Int) -> Waiter {
  proved require @by_id.has(id)
  claim identical(result, (old @by_id)[id]) and not @by_id.has(id)
  claim every other: Int {
    other == id or identical(@by_id.get(other), (old @by_id).get(other))
  }

  claim every other, resource in @watched {
    (old @watched).get(other) == resource
      or (other > id
        and (old @watched).get(id) == resource
        and @by_id[other].bundle.get(resource) == result.bundle.get(resource))
  }

  waiter = @by_id.swap_remove(id) else never
  crowd = listing(waiter.bundle)
  @crowds.remove(crowd, id)
  if @watched.swap_remove(id) is some(resource) {
    if @crowds.oldest(crowd) is some(next) {
      proof bundles.same_listing_means_same_amounts(waiter.bundle, @by_id[next].bundle)
      watch(edit @watched, edit @fronts, waiter.bundle, next, resource)
    }

    @fronts.remove(resource, id)
    @checklists.forget(id, waiter.bundle)
  }

  unfile(edit @wanting, waiter.bundle, id)
  if not waiter.can_be_passed() { stop_saving(edit @saving, edit @reserving, waiter) }
  waiter
}

pub fn Waiters.anyone_wants(self, resource: Text) -> Bool {
  claim result == any _, waiter in @by_id { waiter.bundle.has(resource) }

  @wanting.oldest(resource) is not none
}

// Returns a resource for which the request with this id has to wait, or none if it needn't wait.
pub fn Waiters.obstacle(self, ledger: Ledger, id: Int, bundle: Bundle) -> Text? {
  claim (result is not none) == @is_blocked(ledger, id, bundle)
  claim if result is some(resource) {
    bundle.get(resource) is some(amount) and @is_blocked_by(ledger, id, resource, amount)
  }

  for resource, amount in bundle {
    if amount > @available(ledger, resource, id) { return resource }
  }

  none
}

// Whether all of the resource is saved for an earlier waiter, which is one that doesn't lend.
fn Waiters.is_saved_before(self, resource: Text, id: Int) -> Bool {
  claim result == any _, earlier in @by_id { earlier.id < id and earlier.saves(resource) }

  @saving.oldest(resource) is some(saver) and saver < id
}

// The most of the resource that a request with this id could have without waiting.
pub fn Waiters.available(self, ledger: Ledger, resource: Text, id: Int) -> Count {
  claim result <= free_in(ledger.resources, resource)
  claim every amount: Int {
    if amount > 0 {
      (amount > result) == @is_blocked_by(ledger, id, resource, amount)
    }
  }

  if @is_saved_before(resource, id) { return 0 }
  max(ledger.free(resource) - @reserving.most_before(resource, id), 0)
}

// Returns the next front from `start` on that watches the resource, and wants no more of it than is
// available at `start`. No more than that is available further back.
pub fn Waiters.next_that_fits(self, ledger: Ledger, resource: Text, start: Int) -> Int? {
  claim if result is some(id) { id >= start and @watched.get(id) == resource }

  // It skips nobody who could be granted.
  claim every id, watched in @watched {
    if id >= start and watched == resource and not @waits_for(ledger, id, resource) {
      result is some(next) and next <= id
    }
  }

  @fronts.find(resource, start, @available(ledger, resource, start))
}

// Has a front watch a resource that blocks it now, and returns false if there's none.
pub fn Waiters.watch_again(edit self, ledger: Ledger, id: Int) -> Bool {
  proved require @watched.has(id)
  claim identical(@by_id, old @by_id)
  claim result == (old self).is_blocked(ledger, id, @by_id[id].bundle)
  claim every other, resource in @watched {
    if result and other == id {
      @waits_for(ledger, id, resource)
    } else {
      (old @watched).get(other) == resource
    }
  }

  resource = @next_obstacle(ledger, id) else return false
  @fronts.remove(@watched[id], id)
  watch(edit @watched, edit @fronts, @by_id[id].bundle, id, resource)
  true
}

// Answers as `obstacle` does, but only goes through the whole bundle if the checklist has nothing.
fn Waiters.next_obstacle(edit self, ledger: Ledger, id: Int) -> Text? {
  proved require @by_id.has(id)
  claim identical(self, Waiters { ..old self, checklists: @checklists })
  claim (result is not none) == @is_blocked(ledger, id, @by_id[id].bundle)
  claim if result is some(resource) { @waits_for(ledger, id, resource) }

  while @checklists.cross_off(id) is some(resource) {
    if amount_of(@by_id[id].bundle, resource) > @available(ledger, resource, id) { return resource }
  }

  resource = try @obstacle(ledger, id, @by_id[id].bundle)
  @checklists.start(id, @by_id[id].bundle)
  resource
}

// Whatever blocks a crowd's front blocks the rest of it too.
pub proof fn crowds_wait_with_their_fronts(waiters: Waiters, ledger: Ledger, end: Int) {
  require every id, resource in waiters.watched {
    id >= end or waiters.waits_for(ledger, id, resource)
  }

  claim every id, waiter in waiters.by_id {
    id >= end or waiters.is_blocked(ledger, id, waiter.bundle)
  } by {
    if waiters.crowds.oldest(listing(waiter.bundle)) is some(front) {
      bundles.same_listing_means_same_amounts(waiter.bundle, waiters.by_id[front].bundle)
      prove waiters.watched.has(front)
    }
  }
}

// Counts a grant against the allowance of each earlier waiter that competes for its bundle. The
// ledger doesn't have that grant yet.
pub fn Waiters.count_pass(edit self, ledger: Ledger, granted: Int, bundle: Bundle) {
  proved require every id, waiter in @by_id {
    if id < granted and waiter.competes_with(ledger.resources, bundle) {
      waiter.passes < waiter.allowance
    }
  }

  claim identical(@watched, old @watched)
  claim every id: Int { @by_id.has(id) == (old @by_id).has(id) }
  claim every id, waiter in old @by_id {
    is_same_request(@by_id[id], waiter)
      and @by_id[id].passes
        == waiter.passes + Int(id < granted and waiter.competes_with(ledger.resources, bundle))
  }

  @checklists.reopen(bundle)
  passed = @wanting_any_before(granted, bundle)
  for at, id in passed {
    invariant every i: Int { @by_id.has(i) == (old @by_id).has(i) }
    invariant every i, waiter in old @by_id {
      is_same_request(@by_id[i], waiter)
        and @by_id[i].passes
          == waiter.passes
            + Int(passed[..at].has(i) and waiter.competes_with(ledger.resources, bundle))
    }

    invariant every resource: Text {
      every i: Int {
        @saving.has(resource, i) == (@by_id.get(i) is some(waiter) and waiter.saves(resource))
      }
    }

    invariant every resource: Text {
      every i: Int {
        @reserving.get(resource, i) == @by_id.get(i)?.reserved(resource)
      }
    }

    edit waiter = @by_id[id]
    if waiter.lends and waiter.spares_all(ledger, bundle) { continue }
    prove waiter.competes_with(ledger.resources, bundle)
    prove (old @by_id)[id].competes_with(ledger.resources, bundle)
    waiter.passes += 1
    if waiter.can_be_passed() { continue }
    start_saving(edit @saving, edit @reserving, waiter)
    @checklists.reopen(waiter.bundle)
  }
}

fn Waiters.wanting_any_before(self, end: Int, bundle: Bundle) -> List<Int> {
  claim every later in 0..result.size {
    every earlier in 0..later { result[earlier] < result[later] }
  }

  claim every id: Int {
    result.has(id)
      == (id < end and @by_id.get(id) is some(waiter) and bundles.overlap(bundle, waiter.bundle))
  }

  var ids = List<Int>()
  for resource, _ in bundle {
    invariant every id: Int {
      ids.has(id) == (id < end and any r, _ in bundle { not _rest.has(r) and @wanting.has(r, id) })
    }

    ids.append(@wanting.before(resource, end))
  }

  ids.sort()
  ids.dedup()
  ids
}

fn watch(
  edit watched: Map<Int, Text>,
  edit fronts: Amounts,
  bundle: Bundle,
  id: Int,
  resource: Str,
) {
  proved require bundle.has(resource)

  watched[id] = resource
  fronts.put(resource, id, bundle[resource])
}

// Files a waiter whose allowance has run out.
fn start_saving(edit saving: Index<Text>, edit reserving: Amounts, waiter: Waiter) {
  if waiter.lends {
    file_amounts(edit reserving, waiter.bundle, waiter.id)
  } else {
    file(edit saving, waiter.bundle, waiter.id)
  }
}

fn stop_saving(edit saving: Index<Text>, edit reserving: Amounts, waiter: Waiter) {
  if waiter.lends {
    unfile_amounts(edit reserving, waiter.bundle, waiter.id)
  } else {
    unfile(edit saving, waiter.bundle, waiter.id)
  }
}

fn file_amounts(edit amounts: Amounts, bundle: Bundle, id: Int) {
  claim every resource: Text {
    every i: Int {
      amounts.get(resource, i)
        == if i == id and bundle.has(resource) {
          bundle.get(resource)
        } else {
          (old amounts).get(resource, i)
        }
    }
  }

  for resource, amount in bundle {
    invariant every r: Text {
      every i: Int {
        amounts.get(r, i)
          == if i == id and bundle.has(r) and not _rest.has(r) {
            bundle.get(r)
          } else {
            (old amounts).get(r, i)
          }
      }
    }

    amounts.put(resource, id, amount)
  }
}

fn unfile_amounts(edit amounts: Amounts, bundle: Bundle, id: Int) {
  claim every resource: Text {
    every i: Int {
      amounts.get(resource, i)
        == if i == id and bundle.has(resource) { none } else { (old amounts).get(resource, i) }
    }
  }

  for resource, _ in bundle {
    invariant every r: Text {
      every i: Int {
        amounts.get(r, i)
          == if i == id and bundle.has(r) and not _rest.has(r) {
            none
          } else {
            (old amounts).get(r, i)
          }
      }
    }

    amounts.remove(resource, id)
  }
}

fn file(edit index: Index<Text>, bundle: Bundle, id: Int) {
  claim every resource: Text {
    every i: Int {
      index.has(resource, i) == ((old index).has(resource, i) or (i == id and bundle.has(resource)))
    }
  }

  for resource, _ in bundle {
    invariant every r: Text {
      every i: Int {
        index.has(r, i)
          == ((old index).has(r, i) or (i == id and bundle.has(r) and not _rest.has(r)))
      }
    }

    index.add(resource, id)
  }
}

fn unfile(edit index: Index<Text>, bundle: Bundle, id: Int) {
  claim every resource: Text {
    every i: Int {
      index.has(resource, i)
        == ((old index).has(resource, i) and not (i == id and bundle.has(resource)))
    }
  }

  for resource, _ in bundle {
    invariant every r: Text {
      every i: Int {
        index.has(r, i)
          == ((old index).has(r, i) and not (i == id and bundle.has(r) and not _rest.has(r)))
      }
    }

    index.remove(resource, id)
  }
}
