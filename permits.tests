import runtime
import sim
import ./tests/helpers { described, when_canceled, when_late }

fn cpus(name: Str, amount: Int, allowance: Size = 0) -> Request {
  Request { name, bundle: [("cpu", amount)], allowance }
}

fn hold(request: Request, time: Duration) {
  grant = acquire(request, forever)
  _ = tasks.sleep(time)
  grant.release()
}

fn can_take(amount: Int) -> Bool {
  _ = acquire(cpus("probe", amount), 0s) catch :timed_out { return false }
  true
}

test "a grant goes back in parts, and the rest when it's released"
    with Permits = Pool([("cpu", 3)]) {
  grant = acquire(cpus("ann", 3), 0s)
  expect not can_take(1)
  grant.give_back([("cpu", 1)])
  expect grant.held("cpu") == 2 and can_take(1) and not can_take(2)
  expect grant.give_back([("cpu", 3)]) fails :not_held("cpu")
  expect grant.give_back([("cpu", -1)]) fails :negative_amount("cpu")
  grant.release()
  expect can_take(3)
}

test "a grant is held to the end of its block" with Permits = Pool([("cpu", 1)]) {
  for _ in 0..2 {
    _grant = acquire(cpus("ann", 1), 0s)
    expect not can_take(1)
  }
}

test "a waiter is woken as soon as enough has come back" with Permits = Pool([("cpu", 3)]) {
  sim.set_max_delay(0ms)
  start = Clock.monotonic()
  grant = acquire(cpus("ann", 3), 0s)
  _ = tasks.all(
    () => {
      expect acquire(cpus("bo", 2), 1m).held("cpu") == 2
      expect Clock.monotonic() - start == 2s
    },
    () => while grant.held("cpu") > 0 {
      _ = tasks.sleep(1s)
      grant.give_back([("cpu", 1)])
    },
  )
}

test "all the tasks that wait on one ticket are woken" with Permits = Pool([("cpu", 1)]) {
  sim.set_max_delay(0ms)
  start = Clock.monotonic()
  grant = acquire(cpus("ann", 1), 0s)
  ticket = ask(cpus("bo", 1))
  _ = tasks.all(
    () => tasks.each_index(3, _ => { expect ticket.wait(1m) }),
    () => {
      _ = tasks.sleep(1s)
      grant.give_back([("cpu", 1)])
    },
  )

  expect Clock.monotonic() - start == 1s
}

test "a request is passed exactly as often as its caller allowed"
    with Permits = Pool([("cpu", 2)]) {
  allowance = each(0, 1, 2, 3, 1000)
  _grant = acquire(cpus("ann", 1), 0s)
  _ticket = ask(cpus("large", 2, allowance))
  for _ in 0..allowance { expect can_take(1) }
  expect not can_take(1)
}

test "a ticket tells how much of its allowance is left, until it's granted or refused"
    with Permits = Pool([("cpu", 3)]) {
  ann = acquire(cpus("ann", 2), 0s)
  bo = ask(cpus("bo", 2, 2))
  cy = ask(cpus("cy", 3, 5))
  expect bo.allowance_left() == 2 and cy.allowance_left() == 5
  expect can_take(1) and can_take(1) and not can_take(1)
  expect bo.allowance_left() == 0 and cy.allowance_left() == 3

  ann.release()
  expect bo.allowance_left() is none and cy.allowance_left() == 3
  Permits.set_capacity("cpu", 2)
  expect cy.allowance_left() is none
}

test "what's available is what's free, unless it's saved for a waiter"
    with Permits = Pool([("cpu", 5)]) {
  _grant = acquire(cpus("ann", 2), 0s)
  large = ask(cpus("large", 5, 1))
  expect Permits.available("cpu") == 3 and large.allowance_left() == 1
  expect can_take(3) and Permits.available("cpu") == 0

  _ = take large
  expect Permits.available("cpu") == 3
  Permits.set_capacity("cpu", 1)
  expect Permits.available("cpu") == 0 and Permits.available("disk") is none
}

test "a wait lasts exactly as long as its timeout" with Permits = Pool([("cpu", 1)]) {
  sim.set_max_delay(0ms)
  timeout = each(0s - 1s, 0s, 1ms, 24h * 400)
  _grant = acquire(cpus("ann", 1), 0s)
  start = Clock.monotonic()
  expect acquire(cpus("bo", 1), timeout) fails :timed_out
  expect Clock.monotonic() - start == max(timeout, 0s)
}

test "when a waiter times out, what was saved for it goes to the next"
    with Permits = Pool([("cpu", 2)]) {
  sim.set_max_delay(0ms)
  start = Clock.monotonic()
  _grant = acquire(cpus("ann", 1), 0s)
  _ = tasks.all(
    () => { expect acquire(cpus("large", 2), 5s) fails :timed_out },
    () => {
      _ = tasks.sleep(1s)
      _ = acquire(cpus("small", 1), 1m)
      expect Clock.monotonic() - start == 5s
    },
  )
}

test "a deadline or a cancel ends a wait, and gives up its place"
    with Permits = Pool([("cpu", 2)]) {
  _grant = acquire(cpus("ann", 1), 0s)
  expect tasks.limit_waits(1s, () => acquire(cpus("bo", 2), forever)) fails :timed_out
  expect tasks.cancel_when(
    () => acquire(cpus("cy", 2), forever),
    () => { _ = tasks.sleep(1s) },
  ) fails :canceled
  expect can_take(1)
}

test "a task that's past its deadline isn't granted even what's free"
    with Permits = Pool([("cpu", 1)]) {
  when_late(() => { expect acquire(cpus("late", 1), 0s) fails :timed_out })
}

test "a canceled task can't spend another request's allowance" with Permits = Pool([("cpu", 2)]) {
  _grant = acquire(cpus("ann", 1), 0s)
  _ticket = ask(cpus("large", 2, 1))
  when_canceled(() => { expect ask(cpus("canceled", 1)) fails :canceled })
  expect can_take(1)
}

test "a panic frees both what its work held and its place in line"
    with Permits = Pool([("cpu", 2)]) {
  sim.allow_panics(1)
  expect tasks.isolated(() => {
    _grant = acquire(cpus("holder", 1), 0s)
    _ = tasks.all(
      () => hold(cpus("waiter", 2), 1s),
      () => {
        if tasks.sleep(1s) is :woke { panic("a bug") }
      },
    )
  }) fails tasks.StopReport { .. }

  expect can_take(2)
}

test "work that's stopped at its memory limit frees its grant and its ticket"
    with Permits = Pool([("cpu", 2)]) {
  sim.allow_panics(1)
  expect tasks.isolated(limits: tasks.Limits { memory: 1 << 20 }, () => {
    _grant = acquire(cpus("holder", 1), 0s)
    _ticket = ask(cpus("waiter", 2))
    List.filled(2 << 20, u8(0))
  }) fails tasks.StopReport { reason: :memory, .. }

  expect can_take(2)
}

test "a ticket keeps its place between waits, and names its blockers"
    with Permits = Pool([("cpu", 3)]) {
  ann = acquire(cpus("ann", 2), 0s)
  large = ask(cpus("large", 3))
  small = ask(cpus("small", 1))
  expect not large.wait(1s) and not small.wait(1s)
  expect large.blockers()
    == [Blocker { id: ann.id(), name: "ann", reason: :holds, amounts: [("cpu", 2)] }]
  expect small.blockers()
    == [Blocker { id: large.id(), name: "large", reason: :goes_first, amounts: [("cpu", 3)] }]

  ann.release()
  expect large.wait(0s) and large.blockers() == []
  grant = large.collect(0s)
  expect grant.held("cpu") == 3 and small.blockers().map(blocker => blocker.id) == [grant.id()]
}

test "a waiter for two resources holds up the line for each"
    with Permits = Pool([("cpu", 1), ("disk", 1)]) {
  both = Request { name: "ann", bundle: [("cpu", 1), ("disk", 1)], allowance: 0 }
  ann = acquire(both, 0s)
  bo = ask(Request { name: "bo", bundle: [("disk", 1)], allowance: 0 })
  cy = ask(Request { ..both, name: "cy" })
  di = ask(cpus("di", 1))
  ann.release()
  expect bo.wait(0s) and not cy.wait(0s) and not di.wait(0s)
  expect described(cy) == ["bo holds 1 disk"] and described(di) == ["cy goes first for 1 cpu"]

  _ = take cy
  expect di.wait(0s)
}

test "waiters for one bundle pass a larger one only until its allowance runs out"
    with Permits = Pool([("cpu", 3)]) {
  ann = acquire(cpus("ann", 3), 0s)
  big = ask(cpus("big", 3, 2))
  s1 = ask(cpus("s1", 1))
  s2 = ask(cpus("s2", 1))
  s3 = ask(cpus("s3", 1))
  ann.give_back([("cpu", 2)])
  expect s1.wait(0s) and s2.wait(0s) and not s3.wait(0s)

  s1.collect(0s).release()
  expect not s3.wait(0s) and described(s3) == ["big goes first for 3 cpu"]

  ann.release()
  s2.collect(0s).release()
  expect big.wait(0s) and not s3.wait(0s)
}

test "waiters that list one bundle differently take turns, and each hears of it in its own order"
    with Permits = Pool([("cpu", 1), ("disk", 1)]) {
  both = Request { name: "ann", bundle: [("cpu", 1), ("disk", 1)], allowance: 5 }
  ann = acquire(both, 0s)
  bo = ask(Request { ..both, name: "bo" })
  cy = ask(Request { name: "cy", bundle: [("disk", 1), ("cpu", 1)], allowance: 0 })
  expect described(bo) == ["ann holds 1 cpu and 1 disk"]
  expect described(cy) == ["ann holds 1 disk and 1 cpu"]

  ann.release()
  expect bo.wait(0s) and not cy.wait(0s)
  bo.collect(0s).release()
  expect cy.wait(0s)
}

test "dropping a ticket frees a bundle that was never collected" with Permits = Pool([("cpu", 1)]) {
  ann = acquire(cpus("ann", 1), 0s)
  ticket = ask(cpus("bo", 1))
  ann.release()
  expect not can_take(1)
  _ = take ticket
  expect can_take(1)
}

test "a loop of waits ends at the task's deadline" with Permits = Pool([("cpu", 1)]) {
  _grant = acquire(cpus("ann", 1), 0s)
  ticket = ask(cpus("bo", 1))
  expect tasks.limit_waits(1m, () => while not ticket.wait(7s) {}) fails :timed_out
}

test "a shrink keeps the grants, and at once fails a waiter that can never fit"
    with Permits = Pool([("cpu", 4)]) {
  sim.set_max_delay(0ms)
  start = Clock.monotonic()
  grant = acquire(cpus("ann", 3), 0s)
  _ = tasks.all(
    () => { expect acquire(cpus("bo", 2), 1m) fails :too_large("cpu") },
    () => {
      _ = tasks.sleep(1s)
      Permits.set_capacity("cpu", 1)
    },
  )

  expect Clock.monotonic() - start == 1s
  expect grant.held("cpu") == 3 and Permits.usage("cpu") == Usage { capacity: 1, held: 3 }
}

test "a shrink's refusal names the resource that shrank"
    with Permits = Pool([("cpu", 2), ("ram", 2)]) {
  resource = each("cpu", "ram")
  _grant = acquire(cpus("ann", 1), 0s)
  ticket = ask(Request { name: "bo", bundle: [("cpu", 2), ("ram", 2)], allowance: 0 })
  Permits.set_capacity(resource, 1)
  expect ticket.collect(1s) fails :too_large(named) and named == resource
}

test "a refusal stands, even if the capacity grows again" with Permits = Pool([("cpu", 1)]) {
  _grant = acquire(cpus("ann", 1), 0s)
  ticket = ask(cpus("bo", 1))
  Permits.set_capacity("cpu", 0)
  Permits.set_capacity("cpu", 9)
  expect ticket.wait(1s) fails :too_large("cpu")
  expect ticket.blockers() == []
}

test "growing a resource wakes its waiters" with Permits = Pool([]) {
  expect Permits.usage("cpu") is none
  Permits.add_resource("cpu", 1)
  _grant = acquire(cpus("ann", 1), 0s)
  _ = tasks.all(
    () => hold(cpus("bo", 1), 1s),
    () => {
      _ = tasks.sleep(1s)
      Permits.set_capacity("cpu", 2)
    },
  )

  expect Permits.usage("cpu") == Usage { capacity: 2, held: 1 }
}

test "a bad call is refused with its reason, and changes nothing"
    with Permits = Pool([("cpu", 2)]) {
  expect Pool([("ram", 1), ("ram", 1)]) fails :duplicate_resource("ram")
  expect Pool([("ram", -1)]) fails :negative_amount("ram")
  expect Permits.add_resource("cpu", 9) fails :duplicate_resource("cpu")
  expect Permits.add_resource("ram", -1) fails :negative_amount("ram")
  expect Permits.set_capacity("cpu", -1) fails :negative_amount("cpu")
  expect Permits.set_capacity("ram", 1) fails :unknown_resource("ram")

  request = cpus("ann", 1)
  expect ask(Request { ..request, bundle: [("cpu", 1), ("ram", 1)] }) fails :unknown_resource("ram")
  expect ask(Request { ..request, bundle: [("cpu", 2), ("cpu", -1)] }) fails :negative_amount("cpu")
  expect ask(Request { ..request, bundle: [("cpu", 2), ("cpu", 1)] }) fails :too_large("cpu")
  expect Permits.usage("cpu") == Usage { capacity: 2, held: 0 } and Permits.usage("ram") is none
  expect can_take(2)
}

test "the pool remembers nothing of requests that have ended" {
  var pool = Pool([("cpu", 2)])
  keys = [2, 1, 2, 1].map(amount => pool.ask(cpus("someone", amount), true))
  pool.set_capacity("cpu", 1)
  for _, key in reverse keys { pool.leave(key) }
  expect pool.to_wake.is_empty() and pool.refusals.is_empty()
  expect pool.line.waiters == Line().waiters and pool.line.ledger.grants.is_empty()
}

const wrong_pool = "a ticket or a grant was used under another pool"

type Use = take_more | give_back | held | wait | blockers | allowance_left

// The two pools use the same ids, so a call that got through would reach a stranger's request.
test "a grant or a ticket can't be used under another pool" with Permits = Pool([("cpu", 1)]) {
  sim.allow_panics(1)
  use = each(Use.all)
  grant = acquire(cpus("ann", 1), 0s)
  ticket = ask(cpus("bo", 1))
  with Permits = Pool([("cpu", 1)]) {
    holder = acquire(cpus("cy", 1), 0s)
    waiter = ask(cpus("di", 1))
    expect holder.id() == grant.id() and waiter.id() == ticket.id()
    expect tasks.isolated(() => match use {
      :take_more => grant.take_more([])
      :give_back => grant.give_back([("cpu", 1)])
      :held => { _ = grant.held("cpu") }
      :wait => { _ = ticket.wait(0s) }
      :blockers => { _ = ticket.blockers() }
      :allowance_left => { _ = ticket.allowance_left() }
    }) fails tasks.StopReport { .. }

    expect runtime.last_stop() is some(stop) and stop.message == wrong_pool
    expect holder.held("cpu") == 1
  }

  expect grant.held("cpu") == 1
}

type Ending = drop_grant | release | drop_ticket | collect

test "a grant or a ticket that ends under another pool leaves a stranger's grant alone"
    with Permits = Pool([("cpu", 1)]) {
  ending = each(Ending.all)
  sim.allow_panics(2)  // One stops the work, and the cleanup panics too when it's run after that.
  stranger = acquire(cpus("bo", 1), 0s)

  // Isolated work can't be given a grant to own, so it makes one from the other pool's key.
  var other = Pool([("cpu", 1)])
  key = other.ask(cpus("ann", 1), true)
  expect key.id == stranger.id()
  expect tasks.isolated(() => match ending {
    :drop_grant => { _grant = Grant { entry: Entry { key } } }
    :release => Grant { entry: Entry { key } }.release()
    :drop_ticket => { _ticket = Ticket { entry: Entry { key } } }
    :collect => { _ = Ticket { entry: Entry { key } }.collect(0s) }
  }) fails tasks.StopReport { .. }

  expect runtime.last_stop() is some(stop) and stop.message == wrong_pool
  _ = tasks.sleep(1s)  // A stopped call's cleanups run in another task.
  expect stranger.held("cpu") == 1 and not can_take(1)
}
