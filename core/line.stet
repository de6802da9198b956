// Decides who is granted what, and when. It never waits and has no clock: a request that times out
// just leaves.

part line_terms

import ./agenda { Agenda }
import ./bundles { Bundle, Count, amount_of }
import ./ledger { Holder, Ledger, PastGrant, free_in }
import ./problems { Problem }
import ./waiters { Waiter, Waiters, crowds_wait_with_their_fronts, is_same_request }

pub type Line {
  pub readonly ledger: Ledger = Ledger(),
  pub readonly waiters: Waiters = Waiters(),
  pub readonly next_id: Int = 1,
}
  claim every id, _ in @waiters.by_id { 0 < id < @next_id }
  claim every id, _ in @ledger.grants { id < @next_id }
  claim every past in @ledger.history { past.id < @next_id and past.place <= @next_id }
  claim @next_id > 0

  // A waiter holds nothing, wants a bundle that could be granted, and hasn't been passed more often
  // than it allows.
  claim every _, waiter in @waiters.by_id { is_in_good_standing(@ledger, waiter) }

  // Nobody waits without a reason.
  claim all_are_blocked(@ledger, @waiters)
  claim all_watch_obstacles(@ledger, @waiters)

  claim every pub method { grants_within_capacity(old @ledger, @ledger) }
  claim every pub method except [add_resource, set_capacity] {
    keeps_capacities(old @ledger, @ledger, none)
  }
  claim every pub method except [take_more, give_back, leave] {
    keeps_grants(old @ledger, @ledger, none)
  }

  // Neither an id nor a pass is ever forgotten, and a request that has ended never comes back.
  claim every pub method { @next_id >= old @next_id }
  claim every pub method { (old @ledger.history).is_prefix_of(@ledger.history) }
  claim every pub method except [ask] { adds_only(old self, self, none) }

// The ids of the waiters whose waits were ended by a change of capacity.
pub data Resized { granted: List<Int>, refused: List<Int> }

pub fn Line.new() -> Line { Line {} }

pub fn Line.add_resource(edit self, resource: Str, capacity: Int) fails Problem {
  claim fails == (capacity < 0 or (old @ledger).resources.has(resource))
  claim if fails { identical(self, old self) } else { @ledger.capacity(resource) == capacity }
  claim keeps_capacities(old @ledger, @ledger, resource) and identical(@waiters, old @waiters)

  if @ledger.resources.has(resource) { fail Problem.duplicate_resource(resource) }
  if capacity < 0 { fail Problem.negative_amount(resource) }
  @ledger.set_capacity(resource, capacity)
}

// Refuses the waiters that want more than the new capacity. If they stayed, they would hold up
// others for a bundle that can't be granted.
pub fn Line.set_capacity(edit self, resource: Str, capacity: Int) -> Resized fails Problem {
  claim keeps_capacities(old @ledger, @ledger, resource)
  claim if succeeds {
    every id in result.refused { not @knows(id) }
  }

  // Nobody is refused who could still be granted.
  claim if succeeds {
    has_no_repeats(result.refused) and every id in result.refused {
      any _, waiter in old @waiters.by_id {
        waiter.id == id and amount_of(waiter.bundle, resource) > capacity
      }
    }
  }

  claim if succeeds { lists_new_grants(result.granted, old @ledger, @ledger) }
  claim fails == (capacity < 0 or not (old @ledger).resources.has(resource))
  claim if fails { identical(self, old self) } else { @ledger.capacity(resource) == capacity }
  claim if succeeds {
    every _, waiter in old @waiters.by_id {
      if amount_of(waiter.bundle, resource) > capacity {
        result.refused.has(waiter.id)
      } else {
        @is_granted_or_waiting(waiter)
      }
    }
  }

  if not @ledger.resources.has(resource) { fail Problem.unknown_resource(resource) }
  if capacity < 0 { fail Problem.negative_amount(resource) }

  @ledger.set_capacity(resource, capacity)
  var agenda = Agenda()
  agenda.add(resource, 0)

  refused = wanting_more_than(@waiters, resource, capacity)
  for at, id in refused {
    invariant misses_nobody(agenda, @ledger, @waiters)
    invariant every other: Int {
      identical(
        @waiters.by_id.get(other),
        if refused[..at].has(other) { none } else { (old @waiters).by_id.get(other) },
      )
    }

    _ = withdraw(edit @waiters, edit agenda, id)
  }

  prove every id in refused { not @waiters.by_id.has(id) and not @ledger.grants.has(id) }
  Resized { granted: serve(edit @ledger, edit @waiters, agenda), refused }
}

// Returns the waiters' ids, oldest first.
fn wanting_more_than(waiters: Waiters, resource: Str, capacity: Int) -> List<Int> {
  claim has_no_repeats(result)
  claim every id: Int {
    result.has(id)
      == (waiters.by_id.get(id) is some(waiter) and amount_of(waiter.bundle, resource) > capacity)
  }

  var ids = List<Int>()
  for id, waiter in waiters.by_id {
    invariant has_no_repeats(ids)
    invariant every i: Int {
      ids.has(i)
        == (not _rest.has(i)
          and waiters.by_id.get(i) is some(seen)
          and amount_of(seen.bundle, resource) > capacity)
    }

    if amount_of(waiter.bundle, resource) > capacity { ids.push(id) }
  }

  ids.sort()
  ids
}

// Grants a request or puts it at the end of the line, and returns its id. One that may not wait is
// refused instead, since even a moment in line could hold up the requests behind it.
pub fn Line.ask(
  edit self,
  name: Str,
  take bundle: Bundle,
  allowance: Count,
  lends: Bool = false,
  may_wait: Bool = true,
) -> Int fails Problem {
  claim succeeds
    == (is_possible(old @ledger, old bundle)
      and (may_wait or (old self).is_all_available(old bundle)))
  claim if succeeds and not may_wait { @ledger.grants.has(result) }
  claim if fails { identical(self, old self) }
  claim if succeeds {
    @is_granted_or_waiting(Waiter { id: result, name, bundle: old bundle, allowance, lends })
  }

  // The id is greater than any that was returned before, so it's nobody else's.
  claim if succeeds {
    old @next_id <= result < @next_id and not (old self).knows(result)
  }

  claim if succeeds { adds_only(old self, self, result) }
  claim every _, waiter in old @waiters.by_id { @is_granted_or_waiting(waiter) }

  for resource, amount in bundle {
    usage = @ledger.resources.get(resource) else fail Problem.unknown_resource(resource)
    if amount > usage.capacity { fail Problem.too_large(resource) }
  }

  id = @next_id
  obstacle = @waiters.obstacle(@ledger, id, bundle)
  if obstacle is not none and not may_wait { fail Problem.timed_out }

  @next_id += 1
  request = Waiter { id, name, bundle, allowance, lends }
  if obstacle is some(resource) {
    @waiters.add(request, resource)
  } else {
    grant(edit @ledger, edit @waiters, request)
  }

  id
}

// Adds to a grant, if the extra needn't wait. It's judged at the end of the line and not by the
// grant's own id, or a holder could pass younger waiters without limit. Nobody else is granted
// because of it.
pub fn Line.take_more(edit self, id: Int, extra: Bundle) fails Problem {
  proved require @ledger.grants.has(id)
  claim succeeds
    == ((old self).is_all_available(extra) and every resource, amount in extra {
      (old @ledger).held_by(id, resource) + amount <= (old @ledger).capacity(resource)
    })

  claim if fails { identical(self, old self) }
  claim keeps_grants(old @ledger, @ledger, id)
  claim @ledger.grants.get(id)?.name == (old @ledger).grants.get(id)?.name
  claim if succeeds {
    every resource: Text {
      @ledger.held_by(id, resource)
        == (old @ledger).held_by(id, resource) + amount_of(extra, resource)
    }
  }

  claim every _, waiter in old @waiters.by_id { @is_granted_or_waiting(waiter) }

  // It counts as a pass of each waiter that it competes with, whichever of them came first.
  claim if succeeds {
    every _, waiter in old @waiters.by_id {
      times_passed(@ledger, waiter)
        == times_passed(old @ledger, waiter)
          + Int(waiter.competes_with((old @ledger).resources, extra))
    }
  }

  // A waiter whose allowance has run out loses none of what it wants, unless it lends and is left
  // its whole amount.
  claim every _, waiter in old @waiters.by_id {
    every resource, wanted in waiter.bundle {
      if waiter.passes >= waiter.allowance
          and @ledger.held(resource) != (old @ledger).held(resource) {
        waiter.lends and @ledger.held(resource) + wanted <= @ledger.capacity(resource)
      }
    }
  }

  for resource, amount in extra {
    usage = @ledger.resources.get(resource) else fail Problem.unknown_resource(resource)
    if amount > usage.capacity - @ledger.held_by(id, resource) { fail Problem.too_large(resource) }
  }

  place = @next_id
  if @waiters.obstacle(@ledger, place, extra) is not none { fail Problem.timed_out }
  @waiters.count_pass(@ledger, place, extra)
  @ledger.take_more(id, extra, place)
  proof passing_keeps_the_rules(old @ledger, old @waiters, @ledger, @waiters, place, extra)
}

// The most of a resource that a new request for it alone would be granted.
pub fn Line.available(self, resource: Str) -> Count {
  claim every amount: Int {
    if amount >= 0 { @is_available(resource, amount) == (amount <= result) }
  }

  @waiters.available(@ledger, resource, @next_id)
}

// Returns part of a grant. The result has the ids of the waiters that were granted because of it.
pub fn Line.give_back(edit self, id: Int, part: Bundle) -> List<Int> fails Problem {
  claim if succeeds { lists_new_grants(result, old @ledger, @ledger) }
  claim fails == any resource, amount in part { amount > (old @ledger).held_by(id, resource) }
  claim if fails { identical(self, old self) }
  claim keeps_grants(old @ledger, @ledger, id)
  claim @ledger.grants.get(id)?.name == (old @ledger).grants.get(id)?.name
  claim if succeeds and (old @ledger).grants.has(id) {
    every resource: Text {
      @ledger.held_by(id, resource)
        == (old @ledger).held_by(id, resource) - amount_of(part, resource)
    }
  }

  claim every _, waiter in old @waiters.by_id { @is_granted_or_waiting(waiter) }

  @ledger.give_back(id, part)
  prove @ledger.grants.has(id) or all_are_blocked(@ledger, @waiters)
  var agenda = Agenda()
  add_wanted(edit agenda, @waiters, part, 0)
  prove misses_nobody(agenda, @ledger, @waiters)
  serve(edit @ledger, edit @waiters, agenda)
}

// Ends a request, whether it was waiting or granted, and does nothing if it has already ended. The
// result has the ids of the waiters that were granted because of it.
pub fn Line.leave(edit self, id: Int) -> List<Int> {
  claim lists_new_grants(result, old @ledger, @ledger)
  claim not @knows(id)
  claim keeps_grants(old @ledger, @ledger, id)
  claim every _, waiter in old @waiters.by_id { waiter.id == id or @is_granted_or_waiting(waiter) }

  var agenda = Agenda()
  if @ledger.grants.get(id) is some(holder) {
    add_wanted(edit agenda, @waiters, holder.bundle, 0)
    @ledger.release(id)
    prove misses_nobody(agenda, @ledger, @waiters)
  } else if @waiters.by_id.has(id) {
    _ = withdraw(edit @waiters, edit agenda, id)
  }

  // The request can't be granted again. Without these two steps, the proof takes minutes.
  prove not @waiters.by_id.has(id) and not @ledger.grants.has(id)
  granted = serve(edit @ledger, edit @waiters, agenda)
  prove not @ledger.grants.has(id) and not granted.has(id)
  granted
}

// Takes a waiter out of the line, and has those that it held up looked at.
fn withdraw(edit waiters: Waiters, edit agenda: Agenda, id: Int) -> Waiter {
  proved require waiters.by_id.has(id)
  claim identical(result, (old waiters).by_id[id]) and not waiters.by_id.has(id)
  claim every other: Int {
    other == id or identical(waiters.by_id.get(other), (old waiters).by_id.get(other))
  }

  claim every ledger: Ledger {
    if misses_nobody(old agenda, ledger, old waiters) { misses_nobody(agenda, ledger, waiters) }
  }

  claim every ledger: Ledger {
    every other, earlier in waiters.by_id {
      if other < id and (old waiters).is_blocked(ledger, other, earlier.bundle) {
        waiters.is_blocked(ledger, other, earlier.bundle)
      }
    }
  }

  waiter = waiters.remove(id)

  // A waiter only holds up later ones, and only if it can't be passed.
  if not waiter.can_be_passed() { add_wanted(edit agenda, waiters, waiter.bundle, id) }
  prove every ledger: Ledger {
    every other, resource in waiters.watched {
      if (old waiters).waits_for(ledger, other, resource) {
        waiters.waits_for(ledger, other, resource) or agenda.covers(resource, other)
      }
    }
  }

  prove every other, later in waiters.by_id {
    (old waiters).by_id.has(other) and identical((old waiters).by_id[other], later)
  }

  waiter
}

// Has the fronts that watch any of the bundle's resources looked at, from `start` on. Any other
// waiter for one of them is behind its crowd's front, or has to wait for another resource first.
fn add_wanted(edit agenda: Agenda, waiters: Waiters, bundle: Bundle, start: Int) {
  claim every resource: Text {
    every id: Int {
      if (old agenda).covers(resource, id) { agenda.covers(resource, id) }
    }
  }

  claim every id, waiter in waiters.by_id {
    every resource, _ in bundle {
      if id >= start and waiter.bundle.has(resource) { agenda.covers(resource, id) }
    }
  }

  for resource, _ in bundle {
    if waiters.anyone_wants(resource) { agenda.add(resource, start) }
  }
}

// Grants the waiters that needn't wait any more, oldest first, and returns their ids. It never goes
// back, since granting a request never helps an earlier one.
fn serve(edit ledger: Ledger, edit waiters: Waiters, take agenda: Agenda) -> List<Int> {
  proved require every _, waiter in waiters.by_id { is_in_good_standing(ledger, waiter) }
  proved require every id, _ in waiters.by_id { id < Int.max_value() }
  proved require misses_nobody(agenda, ledger, waiters)
  claim all_are_blocked(ledger, waiters) and all_watch_obstacles(ledger, waiters)
  claim if all_are_blocked(old ledger, old waiters) { identical(ledger, old ledger) }
  claim only_serves(old ledger, old waiters, ledger, waiters)
  claim lists_new_grants(result, old ledger, ledger)

  // `grant` requires that the oldest goes first, so nothing may go round it.
  claim never uses Ledger.grant except [grant]

  var granted = List<Int>()
  while agenda.pop() is some((start, resource)) {
    invariant misses_nobody(agenda, ledger, waiters)
    invariant only_serves(old ledger, old waiters, ledger, waiters)
    invariant lists_new_grants(granted, old ledger, ledger)
    invariant if all_are_blocked(old ledger, old waiters) {
      identical(ledger, old ledger) and identical(waiters.by_id, (old waiters).by_id)
    }

    prove every other, watched in waiters.watched {
      waiters.waits_for(ledger, other, watched)
        or (other >= start and (watched == resource or agenda.covers(watched, other)))
    }

    proof crowds_wait_with_their_fronts(waiters, ledger, start)
    id = waiters.next_that_fits(ledger, resource, start) else continue

    // The search comes back to this place, either for this front or for those behind it.
    agenda.add(resource, id)

    // Only those before `start` are known to be blocked. So a front that's further back waits until
    // the agenda gets to it, in case an older one that watches another resource can go first.
    if id > start { continue }

    // It has room in the resource that it watched. If another blocks it, it watches that one now.
    is_still_blocked = waiters.watch_again(ledger, id)
    if is_still_blocked { continue }

    prove misses_nobody(agenda, ledger, waiters)
    prove every other, earlier in waiters.by_id {
      other >= id or waiters.is_blocked(ledger, other, earlier.bundle)
    }

    waiter = withdraw(edit waiters, edit agenda, id)
    prove every other, earlier in waiters.by_id {
      other > id or waiters.is_blocked(ledger, other, earlier.bundle)
    }

    prove misses_nobody(agenda, ledger, waiters)
    grant(edit ledger, edit waiters, waiter)
    granted.push(id)
  }

  proof crowds_wait_with_their_fronts(waiters, ledger, Int.max_value())
  granted
}

// Grants a request that isn't in line, and counts it against the waiters that it passes.
fn grant(edit ledger: Ledger, edit waiters: Waiters, take request: Waiter) {
  proved require not waiters.is_blocked(ledger, request.id, request.bundle)
  proved require not ledger.grants.has(request.id)
  proved require every _, waiter in waiters.by_id { is_in_good_standing(ledger, waiter) }

  // Of those that could be granted, the oldest goes first.
  proved require every id, waiter in waiters.by_id {
    id > request.id or (id < request.id and waiters.is_blocked(ledger, id, waiter.bundle))
  }

  claim every _, waiter in waiters.by_id { is_in_good_standing(ledger, waiter) }
  claim every id: Int { waiters.by_id.has(id) == (old waiters).by_id.has(id) }
  claim every id, waiter in (old waiters).by_id { is_same_request(waiters.by_id[id], waiter) }
  claim identical(
    ledger.history,
    (old ledger).history + [
      PastGrant {
        id: (old request).id,
        place: (old request).id,
        bundle: (old request).bundle,
        before: (old ledger).resources,
      },
    ],
  )
  claim ledger.grants.has((old request).id)
    and is_granted_or_waiting_in(ledger, waiters, old request)
  claim every id: Int {
    id == (old request).id or identical(ledger.grants.get(id), (old ledger).grants.get(id))
  }

  claim grants_within_capacity(old ledger, ledger) and only_grants(old ledger, ledger)

  // An earlier lender whose allowance has run out is left all that it wants of what was granted.
  claim every id, lender in (old waiters).by_id {
    if id < (old request).id and lender.lends and lender.passes >= lender.allowance {
      every resource, wanted in lender.bundle {
        if (old request).bundle.has(resource) {
          ledger.held(resource) + wanted <= ledger.capacity(resource)
        }
      }
    }
  }

  // A lender that's left all that it wants of what was granted keeps its allowance.
  claim every id, lender in (old waiters).by_id {
    if lender.lends and waiters.by_id[id].passes != lender.passes {
      any resource, wanted in lender.bundle {
        (old request).bundle.has(resource)
          and ledger.held(resource) + wanted > ledger.capacity(resource)
      }
    }
  }

  // A grant never helps anyone else.
  claim every id, waiter in waiters.by_id {
    if (old waiters).is_blocked(old ledger, id, waiter.bundle) {
      waiters.is_blocked(ledger, id, waiter.bundle)
    }
  }

  claim every id, resource in waiters.watched {
    (old waiters).watched.get(id) == resource
      and if (old waiters).waits_for(old ledger, id, resource) {
        waiters.waits_for(ledger, id, resource)
      }
  }

  Waiter { id, name, bundle, .. } = take request
  waiters.count_pass(ledger, id, bundle)
  ledger.grant(id, Holder { name, bundle })
  proof passing_keeps_the_rules(old ledger, old waiters, ledger, waiters, id, (old request).bundle)
}
