// A waiting list for bundles of counted resources, where small requests may pass a large one only a
// limited number of times.
//
//     with Permits = Pool([("connections", 4), ("memory", 8)]) {
//       request = Request { name: "report", bundle: [("connections", 3), ("memory", 2)], allowance: 5 }
//       grant = permits.acquire(request, 10s)
//       …
//       grant.release()
//     }

pub module

// A panic while the pool's lock is held would end the whole program.
must only panic explicitly

import tasks
import ./core/blockers
import ./core/bundles { adds_up_to, amount_of, is_well_formed, total_of }
import ./core/ledger
import ./core/line { Line, adds_only, grants_within_capacity, keeps_capacities, keeps_grants }
import ./core/problems

pub type Count = bundles.Count

pub type Blocker = blockers.Blocker
pub type Usage = ledger.Usage
pub type Reason = blockers.Reason
pub type Problem = problems.Problem

// All the tasks and cores inside a `with Permits = …` share its pool.
pub locked port Permits = Pool

// `name` identifies the request to those that it blocks, and needn't be unique. `allowance` is how
// many later, competing requests may be granted while this one waits. Any that wants one of the
// same resources competes, unless this one `lends` and the other would leave enough of each free
// for it.
pub data Request { name: Text, bundle: List<(Text, Int)>, allowance: Size, lends: Bool = false }

// A place in line, which is given up when the ticket is dropped. Its bundle is granted when its
// turn comes, whether or not anyone is waiting on the ticket just then.
pub unique type Ticket { entry: Entry }

// A bundle that has been granted. What's left of it goes back to the pool when it's dropped, or
// when a panic or a limit stops the work that owns it.
pub unique type Grant { entry: Entry }

// A request that's in the pool, whether it's waiting or granted. One cleanup covers both, so a
// grant that's made just as its caller gives up isn't lost.
unique type Entry { key: Key } cleanup leave(key)

data Key { pool: tasks.Notify, id: Int, decided: tasks.Notify }

// Under another `with Permits`, a key's id would stand for somebody else's request. This runs in
// the caller and not in the pool, where a panic would end the whole program.
fn Key.checked(self) -> Key {
  if not Permits.has_issued(self) { panic("a ticket or a grant was used under another pool") }
  self
}

spec fn Key.was_checked(self) -> Bool { Permits.has_issued(self) returned true }

fn leave(key: Key) {
  claim before Permits.leave(used) { used == key and used.was_checked() }
  claim Permits.leave(key) called

  Permits.leave(key.checked())
}

// Waits until the whole bundle is granted. With a timeout of 0s it succeeds only if it needn't
// wait, and never stands in line.
pub fn acquire(request: Request, timeout: Duration) -> Grant fails Problem uses Permits, tasks {
  claim if succeeds {
    any Permits.ask(asked) returned key { asked == request and key == result.entry.key }
  }

  claim before Permits.ask(_, may_wait) { may_wait == (timeout > 0s) }
  claim if succeeds { Permits.is_granted(result.entry.key) returned true }
  claim if fails {
    fail_if_canceled failed _ or Permits.ask failed _ or Ticket.collect failed _
  }

  claim if fails { let_others_run called or Ticket.collect failed _ }

  join(request, may_wait: timeout > 0s).collect(timeout)
}

// Joins the line without waiting. Use this to learn who is in the way while you wait.
pub fn ask(request: Request) -> Ticket fails Problem uses Permits, tasks {
  claim before Permits.ask(_, may_wait) { may_wait }
  claim Permits.ask.calls.size <= 1
  claim Permits.ask called or fail_if_canceled failed _
  claim succeeds == Permits.ask returned _
  claim if succeeds {
    any Permits.ask(asked) returned key { asked == request and key == result.entry.key }
  }

  claim if fails { let_others_run called }

  join(request, may_wait: true)
}

fn join(request: Request, may_wait: Bool) -> Ticket fails Problem {
  ask_or_give_way(() => Ticket { entry: Entry { key: Permits.ask(request, may_wait) } })
}

// Waits for at most `time`, and returns whether the bundle has been granted. The ticket keeps its
// place either way. It fails if the task is canceled or past its deadline, so a loop can't spin.
pub fn Ticket.wait(self, time: Duration) -> Bool fails Problem uses Permits, tasks {
  claim before Permits.is_granted(used) { used == @entry.key and used.was_checked() }
  claim if succeeds {
    last Permits.is_granted(@entry.key) returned answer and answer == result
  }

  claim if fails { Permits.is_granted failed _ or fail_if_canceled failed _ }

  key = @entry.key.checked()
  if key.decided.wait_until(time, () => Permits.is_granted(key)) { return true }
  fail_if_canceled()
  false
}

// Waits for the grant, and leaves the line if it doesn't come in time.
pub fn Ticket.collect(take self, timeout: Duration) -> Grant fails Problem uses Permits, tasks {
  claim if succeeds {
    result.entry.key == (old self).entry.key and Permits.is_granted(result.entry.key) returned true
  }

  claim if fails { Ticket.wait failed _ or Ticket.wait returned false }

  if not @wait(timeout) { fail Problem.timed_out }
  Ticket { entry } = take self
  Grant { entry }
}

// Returns the requests that are in this one's way, oldest first. The list is empty only if the wait
// is over.
pub fn Ticket.blockers(self) -> List<Blocker> uses Permits {
  claim before Permits.blockers(used) { used.was_checked() }
  claim any Permits.blockers(used) returned found { used == @entry.key and found == result }

  Permits.blockers(@entry.key.checked())
}

// How many more competing requests may go ahead of this one, or none if the wait is over.
pub fn Ticket.allowance_left(self) -> Int? uses Permits {
  claim before Permits.allowance_left(used) { used.was_checked() }
  claim any Permits.allowance_left(used) returned left { used == @entry.key and left == result }

  Permits.allowance_left(@entry.key.checked())
}

// The id by which a Blocker refers to this request. Its grant has the same one.
pub fn Ticket.id(self) -> Int { @entry.key.id }

pub fn Grant.id(self) -> Int { @entry.key.id }

// Makes a call that asks the pool for resources, and gives way to other tasks if it's refused.
fn ask_or_give_way<R: Any>(call: fn() -> R fails Problem) -> R fails Problem {
  {
    // A task that can't use a grant mustn't spend other requests' allowances on one.
    fail_if_canceled()
    call()
  } catch problem {
    let_others_run()
    fail problem
  }
}

fn fail_if_canceled() fails Problem {
  reason = tasks.cancel_reason() else return
  fail if reason is :timed_out { Problem.timed_out } else { Problem.canceled }
}

// A caller that's refused may ask again at once. Unless others get to give back or grow the pool in
// between, its loop would never end.
fn let_others_run() { _ = tasks.sleep(0s) }

// Adds all of `extra` to this grant, or fails and adds none. It never waits. Like an `acquire` with
// 0s, it takes nothing that's saved for a waiter, and uses the allowances of those that it passes.
pub fn Grant.take_more(self, extra: [(Text, Int)]) fails Problem uses Permits, tasks {
  claim before Permits.take_more(used, wanted) {
    used == @entry.key and used.was_checked() and wanted == extra and fail_if_canceled returned _
  }

  claim Permits.take_more.calls.size <= 1
  claim Permits.take_more called or fail_if_canceled failed _
  claim succeeds == Permits.take_more returned _
  claim if fails { let_others_run called }

  key = @entry.key.checked()
  ask_or_give_way(() => Permits.take_more(key, extra))
}

// Returns part of the bundle, and keeps the rest.
pub fn Grant.give_back(self, part: [(Text, Int)]) fails Problem uses Permits {
  claim before Permits.give_back(used, given) {
    used == @entry.key and used.was_checked() and given == part
  }

  claim Permits.give_back.calls.size == 1
  claim succeeds == Permits.give_back returned _

  Permits.give_back(@entry.key.checked(), part)
}

// Returns all that's left of the bundle.
pub fn Grant.release(take self) uses Permits { _ = take self }

// How much of a resource this grant still holds.
pub fn Grant.held(self, resource: Str) -> Int uses Permits {
  claim before Permits.held_by(used, _) { used.was_checked() }
  claim any Permits.held_by(used, named) returned held {
    used == @entry.key and named == resource and held == result
  }

  Permits.held_by(@entry.key.checked(), resource)
}

// The resources, and the requests that hold them or wait for them.
pub unique port type Pool {
  identity: tasks.Notify,  // It's never woken, but no other pool has the same one.
  line: Line,
  to_wake: Map<Int, tasks.Notify> = Map(),
  refusals: Map<Int, Problem> = Map(),  // For the tickets that a shrink has turned away.
}
  // Each waiter can be woken, and nothing is kept for waking anyone else.
  claim every id: Int { @to_wake.has(id) == @line.is_waiting(id) }

  // A refusal is never mistaken for the answer to a live request, or to a later one.
  claim every id, _ in @refusals { id < @line.next_id and not @line.knows(id) }

  claim every method { grants_within_capacity(old @line.ledger, @line.ledger) }
  claim every method {
    (old @line.ledger.history).is_prefix_of(@line.ledger.history)
  }
  claim every method {
    @identity == old @identity and @line.next_id >= old @line.next_id
  }
  claim every method except [leave] {
    if fails { identical(self, old self) }
  }

  // A method that's left out of one of these says in its own claims what it may change.
  claim every method except [ask] { adds_only(old @line, @line, none) }
  claim every method except [take_more, give_back, leave] {
    keeps_grants(old @line.ledger, @line.ledger, none)
  }
  claim every method except [add_resource, set_capacity] {
    keeps_capacities(old @line.ledger, @line.ledger, none)
  }
  claim every method except [set_capacity, leave] {
    identical(@refusals, old @refusals)
      and every _, waiter in old @line.waiters.by_id { @line.is_granted_or_waiting(waiter) }
  }

  // Each waiter that's granted or refused is woken.
  claim every method except [leave] {
    every id, decided in old @to_wake { @to_wake.get(id) == decided or announce(decided) called }
  }

// The request has the whole of the list that its caller wrote, or is waiting for it on those terms.
spec fn Pool.is_granted_or_waiting(self, id: Int, request: Request) -> Bool {
  if @line.ledger.grants.get(id) is some(holder) {
    holder.name == request.name and adds_up_to(request.bundle, holder.bundle)
  } else {
    @line.waiters.by_id.get(id) is some(waiter)
      and waiter.name == request.name
      and waiter.allowance == request.allowance
      and waiter.lends == request.lends
      and adds_up_to(request.bundle, waiter.bundle)
  }
}

// Makes a pool from each resource's name and capacity.
pub fn Pool.new(capacities: [(Text, Int)]) -> Pool fails Problem uses tasks {
  claim fails == any at, (resource, capacity) in capacities {
    capacity < 0 or any earlier in 0..at { capacities[earlier].0 == resource }
  }

  claim if succeeds {
    every resource: Text {
      result.line.ledger.capacity(resource) == total_of(capacities, resource)
    }
  }

  claim if succeeds {
    every id: Int { not result.line.knows(id) }
  }

  var pool = Pool { identity: tasks.Notify.new(), line: Line() }
  for at, (resource, capacity) in capacities {
    invariant every name: Text {
      pool.line.ledger.capacity(name) == total_of(capacities[..at], name)
        and pool.line.ledger.resources.has(name)
          == any earlier in 0..at { capacities[earlier].0 == name }
    }

    pool.add_resource(resource, capacity)
  }

  pool
}

pub fn Pool.add_resource(edit self, resource: Str, capacity: Int) fails Problem {
  claim fails == (capacity < 0 or (old @line.ledger).resources.has(resource))
  claim if succeeds { @line.ledger.capacity(resource) == capacity }
  claim keeps_capacities(old @line.ledger, @line.ledger, resource)
  claim if succeeds {
    every name: Text {
      @line.ledger.resources.has(name)
        == (name == resource or (old @line.ledger).resources.has(name))
    }
  }

  @line.add_resource(resource, capacity)
}

// Grants are kept, even if they come to more than the new capacity. A waiter that wants more than
// the new capacity fails with `:too_large`.
pub fn Pool.set_capacity(edit self, resource: Str, capacity: Int) fails Problem uses tasks {
  claim fails == (capacity < 0 or not (old @line.ledger).resources.has(resource))
  claim if succeeds { @line.ledger.capacity(resource) == capacity }
  claim keeps_capacities(old @line.ledger, @line.ledger, resource)
  claim every id, problem in old @refusals { @refusals.get(id) == problem }
  claim if succeeds {
    every _, waiter in old @line.waiters.by_id {
      if amount_of(waiter.bundle, resource) > capacity {
        @refusals.get(waiter.id) is some(:too_large(named)) and named == resource
      } else {
        @line.is_granted_or_waiting(waiter)
      }
    }
  }

  resized = @line.set_capacity(resource, capacity)
  for id in resized.refused { @refusals[id] = :too_large(resource) }
  wake(edit @to_wake, resized.refused)
  wake(edit @to_wake, resized.granted)
}

// Returns a resource's capacity and how much of it is held, or none if there's no such resource.
pub fn Pool.usage(self, resource: Str) -> Usage? {
  claim (result is not none) == @line.ledger.resources.has(resource)
  claim if result is some(usage) {
    usage.capacity == @line.ledger.capacity(resource) and usage.held == @line.ledger.held(resource)
  }

  @line.ledger.resources.get(resource)
}

// Returns the most that a new request for this resource alone would be granted right now, which may
// be 0, or none if there's no such resource.
pub fn Pool.available(self, resource: Str) -> Count? {
  claim (result is not none) == @line.ledger.resources.has(resource)
  claim if result is some(most) {
    every amount: Int {
      if amount >= 0 { @line.is_available(resource, amount) == (amount <= most) }
    }
  }

  if @line.ledger.resources.has(resource) { @line.available(resource) } else { none }
}

internal fn Pool.ask(edit self, request: Request, may_wait: Bool) -> Key fails Problem uses tasks {
  claim succeeds
    == (is_well_formed(request.bundle) and every resource: Text {
      total_of(request.bundle, resource) <= (old @line.ledger).capacity(resource)
        and (may_wait or (old @line).is_available(resource, total_of(request.bundle, resource)))
    })

  // A request that can't wait is never in anyone's way, unless it has been granted.
  claim if succeeds and not may_wait { @line.ledger.grants.has(result.id) }

  claim if succeeds {
    @is_granted_or_waiting(result.id, request) and adds_only(old @line, @line, result.id)
  }

  claim if succeeds {
    result.pool == @identity and old @line.next_id <= result.id < @line.next_id
  }

  claim if succeeds and @line.is_waiting(result.id) { @to_wake.get(result.id) == result.decided }

  id = @line.ask(
    request.name,
    bundles.of(request.bundle),
    request.allowance,
    request.lends,
    may_wait,
  )
  key = Key { pool: @identity, id, decided: tasks.Notify.new() }
  if not @line.ledger.grants.has(id) { @to_wake[id] = key.decided }
  key
}

internal fn Pool.has_issued(self, key: Key) -> Bool { key.pool == @identity }

internal fn Pool.is_granted(self, key: Key) -> Bool fails Problem {
  claim fails == @refusals.has(key.id)
  claim if fails problem { @refusals.get(key.id) == problem }
  claim if succeeds { result == @line.ledger.grants.has(key.id) }

  if @refusals.get(key.id) is some(problem) { fail problem }
  @line.ledger.grants.has(key.id)
}

internal fn Pool.blockers(self, key: Key) -> List<Blocker> {
  claim blockers.explains(@line, key.id, result)
  claim result.is_empty() == not @line.is_waiting(key.id)

  blockers.of(@line, key.id)
}

internal fn Pool.allowance_left(self, key: Key) -> Int? {
  claim (result is not none) == @line.is_waiting(key.id)
  claim if result is some(left) and @line.waiters.by_id.get(key.id) is some(waiter) {
    left >= 0 and left == waiter.allowance - line.times_passed(@line.ledger, waiter)
  }

  waiter = try @line.waiters.by_id.get(key.id)
  waiter.allowance - waiter.passes
}

internal fn Pool.held_by(self, key: Key, resource: Str) -> Int {
  claim result
    == if @line.ledger.grants.get(key.id) is some(holder) {
      amount_of(holder.bundle, resource)
    } else {
      0
    }

  @line.ledger.held_by(key.id, resource)
}

internal fn Pool.take_more(edit self, key: Key, extra: [(Text, Int)]) fails Problem {
  claim succeeds
    == (is_well_formed(extra) and every resource: Text {
      total_of(extra, resource) == 0
        or ((old @line).is_available(resource, total_of(extra, resource))
          and (old self).held_by(key, resource) + total_of(extra, resource)
            <= (old @line.ledger).capacity(resource))
    })

  claim if succeeds {
    every resource: Text {
      @held_by(key, resource) == (old self).held_by(key, resource) + total_of(extra, resource)
    }
  }

  claim keeps_grants(old @line.ledger, @line.ledger, key.id)
  claim @line.ledger.grants.get(key.id)?.name == (old @line.ledger).grants.get(key.id)?.name

  // It uses one of the allowance of each waiter that the list competes with, and no other's.
  claim if succeeds {
    every _, waiter in old @line.waiters.by_id {
      line.times_passed(@line.ledger, waiter)
        == line.times_passed(old @line.ledger, waiter) + Int(any resource, _ in waiter.bundle {
          total_of(extra, resource) > 0
            and waiter.competes_for(
              (old @line.ledger).resources,
              resource,
              total_of(extra, resource),
            )
        })
    }
  }

  if not @line.ledger.grants.has(key.id) { panic("a grant is in the pool until it's dropped") }
  @line.take_more(key.id, bundles.of(extra))
}

internal fn Pool.give_back(edit self, key: Key, part: [(Text, Int)]) fails Problem uses tasks {
  claim succeeds
    == (is_well_formed(part) and every resource: Text {
      total_of(part, resource) <= (old self).held_by(key, resource)
    })

  claim if succeeds and (old @line.ledger).grants.has(key.id) {
    every resource: Text {
      @held_by(key, resource) == (old self).held_by(key, resource) - total_of(part, resource)
    }
  }

  claim keeps_grants(old @line.ledger, @line.ledger, key.id)
  claim @line.ledger.grants.get(key.id)?.name == (old @line.ledger).grants.get(key.id)?.name

  wake(edit @to_wake, @line.give_back(key.id, bundles.of(part)))
}

internal fn Pool.leave(edit self, key: Key) uses tasks {
  claim not @line.knows(key.id) and keeps_grants(old @line.ledger, @line.ledger, key.id)
  claim every _, waiter in old @line.waiters.by_id {
    waiter.id == key.id or @line.is_granted_or_waiting(waiter)
  }

  claim every id: Int {
    @refusals.get(id) == if id == key.id { none } else { (old @refusals).get(id) }
  }

  claim every id, decided in old @to_wake {
    id == key.id or @to_wake.get(id) == decided or announce(decided) called
  }

  _ = @to_wake.swap_remove(key.id)
  _ = @refusals.swap_remove(key.id)
  wake(edit @to_wake, @line.leave(key.id))
}

fn wake(edit to_wake: Map<Int, tasks.Notify>, ids: [Int]) {
  proved require line.has_no_repeats(ids) and every id in ids { to_wake.has(id) }
  claim never panics
  claim every id, decided in old to_wake { not ids.has(id) or announce(decided) called }
  claim every id: Int {
    to_wake.get(id) == if ids.has(id) { none } else { (old to_wake).get(id) }
  }

  for at, id in ids {
    invariant every other: Int {
      to_wake.get(other) == if ids[..at].has(other) { none } else { (old to_wake).get(other) }
    }

    decided = to_wake.swap_remove(id) else panic("each waiter is decided once")
    announce(decided)
  }
}

// A claim can't name the calls of `tasks`, so they name this. Several tasks may wait on one ticket.
fn announce(decided: tasks.Notify) { decided.wake_all() }
