// Decides who is granted what, and when. It never waits and has no clock: a request that times out
// just leaves.

part promises

import ./bundles { Bundle, Count, amount_of, compete }
import ./ledger { Holder, Ledger }
import ./problems { Problem }

// Ids go up in order of arrival. `passes` counts the later, competing requests that have been
// granted while this one waited.
pub data Waiter { id: Int, name: Text, bundle: Bundle, allowance: Count, passes: Count = 0 }

pub type Line {
  pub readonly ledger: Ledger = Ledger(),
  pub readonly waiters: List<Waiter> = [],  // The oldest is first.
  saved: Set<Text> = Set(),  // The resources that are wanted by waiters who can't be passed.
  wanted: Set<Text> = Set(),  // What the other waiters want, and perhaps what one that left did.
  pub readonly next_id: Int = 1,
}
  // A waiter holds nothing.
  claim every waiter in @waiters { waiter.id < @next_id and not @ledger.grants.has(waiter.id) }
  claim every id, _ in @ledger.grants { id < @next_id }
  claim is_in_order(@waiters)

  // No waiter has been passed more often than it allows.
  claim every waiter in @waiters { times_passed(@ledger, waiter) <= waiter.allowance }
  claim every waiter in @waiters { waiter.passes == times_passed(@ledger, waiter) }
  claim every past in @ledger.history { past.0 < @next_id }
  claim every resource: Text { @saved.has(resource) == is_saved(@waiters, resource) }
  claim every waiter in @waiters {
    every resource, _ in waiter.bundle { @saved.has(resource) or @wanted.has(resource) }
  }

  // Nobody waits without a reason, or for a bundle that could never be granted.
  claim every at, waiter in @waiters {
    lacks_room(@ledger, waiter.bundle) or any earlier in 0..at {
      any resource, _ in waiter.bundle { @waiters[earlier].saves(resource) }
    }
  }
  claim every waiter in @waiters { is_possible(@ledger, waiter.bundle) }

  claim every pub method { grants_within_capacity(old @ledger, @ledger) }
  claim every pub method except [add_resource, set_capacity] {
    keeps_capacities(old @ledger, @ledger, none)
  }
  claim every pub method except [give_back, leave] { keeps_grants(old @ledger, @ledger, none) }

  // Neither an id nor a pass is ever forgotten, and a request that has ended never comes back.
  claim every pub method { @next_id >= old @next_id }
  claim every pub method { (old @ledger.history).is_prefix_of(@ledger.history) }
  claim every pub method except [ask] { adds_only(old self, self, none) }

// The ids of the waiters whose waits were ended by a change of capacity.
pub data Resized { granted: List<Int>, refused: List<Int> }

pub fn Waiter.can_be_passed(self) -> Bool { @passes < @allowance }

fn Waiter.exceeds(self, resource: Str, capacity: Count) -> Bool {
  amount_of(@bundle, resource) > capacity
}

pub fn Line.new() -> Line { Line {} }

pub fn Line.add_resource(edit self, resource: Str, capacity: Int) fails Problem {
  claim fails == (capacity < 0 or (old @ledger).resources.has(resource))
  claim if fails { identical(self, old self) } else { @ledger.capacity(resource) == capacity }
  claim keeps_capacities(old @ledger, @ledger, resource) and identical(@waiters, old @waiters)

  if @ledger.resources.has(resource) { fail Problem.duplicate_resource(resource) }
  if capacity < 0 { fail Problem.negative_amount(resource) }
  @ledger.set_capacity(resource, capacity)
}

// Refuses the waiters that want more than the new capacity. If they stayed, they would hold up
// others for a bundle that can't be granted.
pub fn Line.set_capacity(edit self, resource: Str, capacity: Int) -> Resized fails Problem {
  claim keeps_capacities(old @ledger, @ledger, resource)
  claim if succeeds {
    every id in result.refused { not @knows(id) }
  }

  // Nobody is refused who could still be granted.
  claim if succeeds {
    has_no_repeats(result.refused) and every id in result.refused {
      any waiter in old @waiters {
        waiter.id == id and amount_of(waiter.bundle, resource) > capacity
      }
    }
  }

  claim if succeeds { lists_new_grants(result.granted, old @ledger, @ledger) }
  claim fails == (capacity < 0 or not (old @ledger).resources.has(resource))
  claim if fails { identical(self, old self) } else { @ledger.capacity(resource) == capacity }
  claim if succeeds {
    every waiter in old @waiters {
      if amount_of(waiter.bundle, resource) > capacity {
        result.refused.has(waiter.id)
      } else {
        @serves(waiter)
      }
    }
  }

  if not @ledger.resources.has(resource) { fail Problem.unknown_resource(resource) }
  if capacity < 0 { fail Problem.negative_amount(resource) }

  var waiters = take_waiters(edit @waiters, edit @saved, edit @wanted)
  refused = waiters.filter(waiter => waiter.exceeds(resource, capacity)).map(waiter => waiter.id)
  waiters.retain(waiter => not waiter.exceeds(resource, capacity))
  @ledger.set_capacity(resource, capacity)
  Resized { granted: @readmit(waiters), refused }
}

// Grants a request or puts it at the end of the line, and returns its id. One that may not wait is
// refused instead, since even a moment in line could hold up the requests behind it.
pub fn Line.ask(
  edit self,
  name: Str,
  take bundle: Bundle,
  allowance: Count,
  may_wait: Bool = true,
) -> Int fails Problem {
  claim succeeds
    == (is_possible(old @ledger, old bundle) and (may_wait or (old self).has_free(old bundle)))
  claim if succeeds and not may_wait { @ledger.grants.has(result) }
  claim if fails { identical(self, old self) }
  claim if succeeds {
    @serves(Waiter { id: result, name, bundle: old bundle, allowance })
  }

  // The id is greater than any that was returned before, so it's nobody else's.
  claim if succeeds {
    old @next_id <= result < @next_id and not (old self).knows(result)
  }

  claim if succeeds { adds_only(old self, self, result) }
  claim every waiter in old @waiters { @serves(waiter) }

  for resource, amount in bundle {
    usage = @ledger.resources.get(resource) else fail Problem.unknown_resource(resource)
    if amount > usage.capacity { fail Problem.too_large(resource) }
  }

  if not may_wait and @must_wait(bundle) { fail Problem.timed_out }

  id = @next_id
  @next_id += 1
  _ = @admit(Waiter { id, name, bundle, allowance })
  id
}

// Returns part of a grant. The result has the ids of the waiters that were granted because of it.
pub fn Line.give_back(edit self, id: Int, part: Bundle) -> List<Int> fails Problem {
  claim if succeeds { lists_new_grants(result, old @ledger, @ledger) }
  claim fails == any resource, amount in part { amount > (old @ledger).held_by(id, resource) }
  claim if fails { identical(self, old self) }
  claim keeps_grants(old @ledger, @ledger, id)
  claim @ledger.grants.get(id)?.name == (old @ledger).grants.get(id)?.name
  claim if succeeds and (old @ledger).grants.has(id) {
    every resource: Text {
      @ledger.held_by(id, resource)
        == (old @ledger).held_by(id, resource) - amount_of(part, resource)
    }
  }

  claim every waiter in old @waiters { @serves(waiter) }

  may_be_wanted = @may_be_wanted(part)
  @ledger.give_back(id, part)
  if not may_be_wanted { return [] }
  @readmit(take_waiters(edit @waiters, edit @saved, edit @wanted))
}

// Ends a request, whether it was waiting or granted, and does nothing if it has already ended. The
// result has the ids of the waiters that were granted because of it.
pub fn Line.leave(edit self, id: Int) -> List<Int> {
  claim lists_new_grants(result, old @ledger, @ledger)
  claim not @ledger.grants.has(id) and every waiter in @waiters { waiter.id != id }
  claim keeps_grants(old @ledger, @ledger, id)
  claim every waiter in old @waiters { waiter.id == id or @serves(waiter) }

  if @ledger.grants.get(id) is some(holder) {
    may_be_wanted = @may_be_wanted(holder.bundle)
    @ledger.release(id)
    if not may_be_wanted { return [] }
    return @readmit(take_waiters(edit @waiters, edit @saved, edit @wanted))
  }

  position = @waiters.find_where(waiter => waiter.id == id) else return []

  // A waiter that can be passed holds nobody up, so there's no need to look at the rest of the
  // line. That keeps a flood of timeouts cheap.
  if @waiters[position].can_be_passed() {
    _ = @waiters.remove(position)
    return []
  }

  var waiters = take_waiters(edit @waiters, edit @saved, edit @wanted)
  _ = waiters.remove(position)
  @readmit(waiters)
}

// Whether a request that's later than all the waiters would have to wait for this bundle.
fn Line.must_wait(self, bundle: Bundle) -> Bool {
  claim result == not @has_free(bundle)

  not @ledger.fits(bundle) or bundle.any((resource, _) => @saved.has(resource))
}

// If this is false, no waiter competes for the bundle, so it can be granted or taken back without a
// look at the line.
fn Line.may_be_wanted(self, bundle: Bundle) -> Bool {
  claim result or every waiter in @waiters { not bundles.overlap(bundle, waiter.bundle) }

  bundle.any((resource, _) => @saved.has(resource) or @wanted.has(resource))
}

// Grants a request that's later than all the waiters, or else puts it behind them. Returns whether
// it was granted.
fn Line.admit(edit self, take request: Waiter) -> Bool {
  proved require @may_admit(request)
  claim @next_id == old @next_id
  claim identical(
    @ledger.history,
    if result {
      old @ledger.history + [((old request).id, (old request).bundle)]
    } else {
      old @ledger.history
    },
  )
  claim grants_within_capacity(old @ledger, @ledger) and keeps_grants(old @ledger, @ledger, none)
  claim only_grants(old @ledger, @ledger)
  claim every id, _ in @ledger.grants { id == (old request).id or (old @ledger).grants.has(id) }
  claim @serves(old request) and result == @ledger.grants.has((old request).id)
  claim result == (old self).has_free((old request).bundle)
  claim @waiters.size == old @waiters.size + Int(not result)
  claim every at, waiter in old @waiters { is_same_request(@waiters[at], waiter) }
  claim every waiter in @waiters { waiter.id <= (old request).id }

  if @must_wait(request.bundle) {
    save_if_due(edit @saved, request)
    if request.can_be_passed() { add_resources(edit @wanted, request.bundle) }
    @waiters.push(request)
    return false
  }

  if @may_be_wanted(request.bundle) {
    count_pass(edit @waiters, edit @saved, edit @wanted, request.bundle)
  }

  Waiter { id, name, bundle, .. } = take request
  @ledger.grant(id, Holder { name, bundle })
  true
}

// Counts a grant of `bundle` against the allowance of each waiter that competes for it.
fn count_pass(
  edit waiters: List<Waiter>,
  edit saved: Set<Text>,
  edit wanted: Set<Text>,
  bundle: Bundle,
) {
  proved require every waiter in waiters {
    if bundles.overlap(bundle, waiter.bundle) { waiter.passes < waiter.allowance }
  }

  proved require every resource: Text { saved.has(resource) == is_saved(waiters, resource) }
  claim waiters.size == old waiters.size
  claim every at, waiter in old waiters {
    is_same_request(waiters[at], waiter)
      and waiters[at].passes == waiter.passes + Int(bundles.overlap(bundle, waiter.bundle))
  }

  claim every resource: Text { saved.has(resource) == is_saved(waiters, resource) }
  claim every waiter in waiters {
    every resource, _ in waiter.bundle { wanted.has(resource) == (old wanted).has(resource) }
  }

  var has_passed = false
  for at, edit waiter in waiters {
    invariant has_passed
      or every i in 0..at { not bundles.overlap(bundle, (old waiters)[i].bundle) }

    if compete(bundle, waiter.bundle) {
      has_passed = true
      waiter.passes += 1
      save_if_due(edit saved, waiter)
    }
  }

  // Those who wanted it have left, so the next grant needn't look for them again.
  if not has_passed {
    for resource, _ in bundle { _ = wanted.swap_remove(resource) }
  }
}

fn save_if_due(edit saved: Set<Text>, waiter: Waiter) {
  claim every resource: Text {
    saved.has(resource) == ((old saved).has(resource) or waiter.saves(resource))
  }

  if not waiter.can_be_passed() { add_resources(edit saved, waiter.bundle) }
}

fn add_resources(edit resources: Set<Text>, bundle: Bundle) {
  claim every resource: Text {
    resources.has(resource) == ((old resources).has(resource) or bundle.has(resource))
  }

  for resource, _ in bundle { resources.add(resource) }
}

fn take_waiters(
  edit waiters: List<Waiter>,
  edit saved: Set<Text>,
  edit wanted: Set<Text>,
) -> List<Waiter> {
  saved.clear()
  wanted.clear()
  replace(edit waiters, [])
}

// Has the waiters arrive again in order, with the passes that they've had so far. Once is enough,
// since granting a request never helps an earlier one.
fn Line.readmit(edit self, take waiters: List<Waiter>) -> List<Int> {
  proved require is_in_order(waiters) and every waiter in waiters { @may_admit(waiter) }
  claim grants_within_capacity(old @ledger, @ledger) and keeps_grants(old @ledger, @ledger, none)
  claim only_grants(old @ledger, @ledger)
  claim (old @ledger.history).is_prefix_of(@ledger.history)
  claim every waiter in old waiters { @serves(waiter) }
  claim lists_new_grants(result, old @ledger, @ledger)
  claim every id: Int {
    if @knows(id) {
      (old self).knows(id) or any waiter in old waiters { waiter.id == id }
    }
  }

  var granted = List<Int>()
  @waiters.reserve(waiters.size)
  for at, waiter in take waiters {
    invariant every i in at..(old waiters).size { @may_admit((old waiters)[i]) }
    invariant every i in 0..at { @serves((old waiters)[i]) }
    invariant grants_within_capacity(old @ledger, @ledger)
      and keeps_grants(old @ledger, @ledger, none)
    invariant only_grants(old @ledger, @ledger)
    invariant (old @ledger.history).is_prefix_of(@ledger.history)
    invariant lists_new_grants(granted, old @ledger, @ledger)
    invariant every id: Int {
      if @knows(id) {
        (old self).knows(id) or any earlier in old waiters { earlier.id == id }
      }
    }

    id = waiter.id
    if @admit(waiter) { granted.push(id) }
  }

  granted
}
