import sim

fn cpus(name: Str, amount: Int, allowance: Size = 0) -> Request {
  Request { name, bundle: [("cpu", amount)], allowance }
}

fn hold(request: Request, time: Duration) {
  grant = acquire(request, forever)
  _ = tasks.sleep(time)
  grant.release()
}

fn is_free(amount: Int) -> Bool {
  _ = acquire(cpus("probe", amount), 0s) catch :timed_out { return false }
  true
}

test "a grant goes back in parts, and the rest when it's released"
    with Permits = Pool([("cpu", 3)]) {
  grant = acquire(cpus("ann", 3), 0s)
  expect not is_free(1)
  grant.give_back([("cpu", 1)])
  expect grant.held("cpu") == 2 and is_free(1) and not is_free(2)
  expect grant.give_back([("cpu", 3)]) fails :not_held("cpu")
  expect grant.give_back([("cpu", -1)]) fails :negative_amount("cpu")
  grant.release()
  expect is_free(3)
}

test "a grant is held to the end of its block" with Permits = Pool([("cpu", 1)]) {
  for _ in 0..2 {
    _grant = acquire(cpus("ann", 1), 0s)
    expect not is_free(1)
  }
}

test "a waiter is woken as soon as enough has come back" with Permits = Pool([("cpu", 3)]) {
  sim.set_max_delay(0ms)
  start = Clock.monotonic()
  grant = acquire(cpus("ann", 3), 0s)
  _ = tasks.all(
    () => {
      expect acquire(cpus("bo", 2), 1m).held("cpu") == 2
      expect Clock.monotonic() - start == 2s
    },
    () => while grant.held("cpu") > 0 {
      _ = tasks.sleep(1s)
      grant.give_back([("cpu", 1)])
    },
  )
}

test "when a waiter times out, what was saved for it goes to the next"
    with Permits = Pool([("cpu", 2)]) {
  sim.set_max_delay(0ms)
  start = Clock.monotonic()
  _grant = acquire(cpus("ann", 1), 0s)
  _ = tasks.all(
    () => { expect acquire(cpus("large", 2), 5s) fails :timed_out },
    () => {
      _ = tasks.sleep(1s)
      _ = acquire(cpus("small", 1), 1m)
      expect Clock.monotonic() - start == 5s
    },
  )
}

test "a deadline or a cancel ends a wait, and gives up its place"
    with Permits = Pool([("cpu", 2)]) {
  _grant = acquire(cpus("ann", 1), 0s)
  expect tasks.limit_waits(1s, () => acquire(cpus("bo", 2), forever)) fails :timed_out
  expect tasks.cancel_when(
    () => acquire(cpus("cy", 2), forever),
    () => { _ = tasks.sleep(1s) },
  ) fails :canceled
  expect is_free(1)
}

test "a task that's past its deadline isn't granted even what's free"
    with Permits = Pool([("cpu", 1)]) {
  tasks.limit_waits(1s, () => {
    _ = tasks.sleep(2s)
    expect acquire(cpus("late", 1), 0s) fails :timed_out
  })
}

test "a panic frees both what its work held and its place in line"
    with Permits = Pool([("cpu", 2)]) {
  sim.allow_panics(1)
  expect tasks.isolated(() => {
    _grant = acquire(cpus("holder", 1), 0s)
    _ = tasks.all(
      () => hold(cpus("waiter", 2), 1s),
      () => {
        if tasks.sleep(1s) is :woke { panic("a bug") }
      },
    )
  }) fails tasks.StopReport { .. }

  expect is_free(2)
}
