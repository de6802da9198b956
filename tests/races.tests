// Has several callers use one pool at the same time, through the public interface alone.

import cores
import permits { Permits, Pool, Request }
import sim
import tasks

// What the callers believe that they hold, which is kept apart from the pool's own books.
locked port Meter = Tally { add, peak }

type Tally { in_use: Map<Text, Int> = Map(), peaks: Map<Text, Int> = Map() }

fn Tally.add(edit self, amounts: [(Text, Int)], sign: Int) {
  for (resource, amount) in amounts {
    @in_use.get_or_insert(resource, 0) += sign * amount
    @peaks[resource] = max(@peak(resource), @in_use[resource])
  }
}

fn Tally.peak(self, resource: Str) -> Int { @peaks.get(resource) else 0 }

type Outcome = done | timed_out | refused

// Holds a bundle for a while, and gives its ram back halfway through.
fn work(cpu: Int, ram: Int, allowance: Size, timeout: Duration) -> Outcome {
  request = Request { name: "worker", bundle: [("cpu", cpu), ("ram", ram)], allowance }
  grant = permits.acquire(request, timeout) catch problem {
    if problem is :timed_out { return :timed_out }
    expect problem == :too_large("cpu")
    return :refused
  }

  expect grant.held("cpu") == cpu and grant.held("ram") == ram
  Meter.add(request.bundle, 1)
  _ = tasks.sleep(5ms)
  Meter.add([("ram", ram)], -1)
  grant.give_back([("ram", ram)])
  _ = tasks.sleep(5ms)
  expect grant.held("cpu") == cpu
  Meter.add([("cpu", cpu)], -1)
  :done
}

// Nothing was over-granted, nothing is still held, and nothing is saved for a waiter that has left.
fn expect_sound(cpu: Int) {
  expect Meter.peak("cpu") <= 3 and Meter.peak("ram") <= 2
  everything = Request { name: "audit", bundle: [("cpu", cpu), ("ram", 2)], allowance: 0 }
  expect permits.acquire(everything, 0s) succeeds
}

const bundles: List<(Int, Int)> = [(1, 2), (3, 1), (2, 0), (0, 1), (1, 1)]

with Permits = Pool([("cpu", 3), ("ram", 2)]), Meter = Tally {}

test "patient callers on several cores are all served" {
  allowance = each(0, 1)
  outcomes =
    simulate(only: [], () => cores.map(bundles, ((cpu, ram)) => work(cpu, ram, allowance, forever)))
  expect outcomes.all(outcome => outcome == :done)
  expect_sound(3)
}

test "timeouts that race with grants lose nothing" {
  timeout = 1ms * each(0, 5, 10, 20)
  outcomes =
    simulate(only: [], () => cores.map(bundles, ((cpu, ram)) => work(cpu, ram, 1, timeout)))
  expect outcomes.has(:done) and not outcomes.has(:refused)
  expect_sound(3)
}

test "deadlines that cut callers short lose nothing" {
  simulate(() => {
    outcomes = tasks.map(
      bundles,
      ((cpu, ram)) => tasks.limit_waits(1ms * Sim.below(40), () => work(cpu, ram, 1, forever)),
    )
    expect not outcomes.has(:refused)
  })

  expect_sound(3)
}

test "a shrink that races with callers turns away only the one that's too large" {
  outcomes = simulate(only: [], () => cores.map(bundles, ((cpu, ram)) => {
    outcome = work(cpu, ram, 1, forever)
    Permits.set_capacity("cpu", 2)
    outcome
  }))

  for at, (cpu, _) in bundles {
    expect outcomes[at] == :done or (outcomes[at] == :refused and cpu == 3)
  }

  expect_sound(2)
}

test "callers that panic while they hold or wait don't strand the others" {
  sim.allow_panics(2)
  outcomes = simulate(only: [], () => cores.map(bundles, ((cpu, ram)) => {
    if cpu == 1 {
      request = Request { name: "buggy", bundle: [("cpu", 2), ("ram", ram)], allowance: 0 }
      expect tasks.isolated(() => {
        ticket = permits.ask(request)
        if ticket.wait(5ms) { panic("a bug in a holder") } else { panic("a bug in a waiter") }
      }) fails tasks.StopReport { reason: :panic, .. }
    }

    work(cpu, ram, 1, forever)
  }))

  expect outcomes.all(outcome => outcome == :done)
  expect_sound(3)
}

test "callers on several cores share one allowance between them" {
  allowance = each(0, 1, 3)
  Permits.set_capacity("cpu", 9)  // There's room for them all, so only the allowance stops any.
  small = Request { name: "small", bundle: [("cpu", 1)], allowance: 0 }
  _grant = permits.acquire(small, 0s)
  _ticket = permits.ask(Request { name: "large", bundle: [("cpu", 9)], allowance })
  outcomes = simulate(
    only: [],
    () => cores.map([0ms, 0ms, 5ms, 10ms, 20ms], timeout => work(1, 0, 0, timeout)),
  )
  expect outcomes.count(outcome => outcome == :done) == allowance
}

test "callers on several cores borrow from a lender only what it can spare" {
  allowance = each(0, 1)
  Permits.set_capacity("cpu", 5)
  holder = permits.acquire(Request { name: "holder", bundle: [("ram", 2)], allowance: 0 }, 0s)
  lender = permits.ask(Request {
    name: "lender",
    bundle: [("cpu", 3), ("ram", 1)],
    allowance,
    lends: true,
  })

  small = Request { name: "small", bundle: [("cpu", 1)], allowance: 0 }
  outcomes = simulate(only: [], () => cores.map([0ms, 0ms, 5ms, 10ms, 20ms], timeout => {
    _grant = permits.acquire(small, timeout) catch :timed_out { return Outcome.timed_out }
    _ = tasks.sleep(1h)  // It holds its cpu until all the others have had their answers.
    Outcome.done
  }))

  expect outcomes.count(outcome => outcome == :done) == 2 + allowance
  expect lender.allowance_left() == 0
  holder.release()
  expect lender.wait(0s)
}

test "a stream of borrowers is served while a lender waits, and doesn't delay it" {
  holder = permits.acquire(Request { name: "holder", bundle: [("ram", 2)], allowance: 0 }, 0s)
  lender = permits.ask(Request {
    name: "lender",
    bundle: [("cpu", 1), ("ram", 1)],
    allowance: 0,
    lends: true,
  })

  simulate(
    only: [],
    () => tasks.cancel_when(
      () => {
        expect work(1, 0, 0, forever) == :done
        holder.give_back([("ram", 2)])
        expect lender.wait(0s)
      },
      () => cores.each(3, _ => while tasks.may_wait() { hold_one_cpu() }),
    ),
  )
}

test "holders on several cores that take more never overfill the pool, and return it all" {
  taken = simulate(only: [], () => cores.map(bundles, ((cpu, ram)) => {
    grant = permits.acquire(Request { name: "worker", bundle: [], allowance: 0 }, 0s)
    extra: List<(Text, Int)> = [("cpu", cpu), ("ram", ram)]
    for _ in 0..10 {
      grant.take_more(extra) catch :timed_out {
        expect grant.held("cpu") == 0 and grant.held("ram") == 0
        _ = tasks.sleep(5ms)
        continue
      }

      expect grant.held("cpu") == cpu and grant.held("ram") == ram
      Meter.add(extra, 1)
      _ = tasks.sleep(5ms)
      Meter.add(extra, -1)
      return true
    }

    false
  }))

  expect taken.has(true)
  expect_sound(3)
}

test "tasks on several cores can take more for one grant, up to the capacity" {
  grant = permits.acquire(Request { name: "shared", bundle: [("cpu", 1)], allowance: 0 }, 0s)
  outcomes = simulate(only: [], () => cores.map([1, 1, 1, 1], cpu => {
    grant.take_more([("cpu", cpu)]) catch :too_large(_) { return Outcome.refused }
    Outcome.done
  }))

  expect outcomes.count(outcome => outcome == :done) == 2 and grant.held("cpu") == 3
  grant.release()
  expect_sound(3)
}

test "holders that take more share one allowance with new requests" {
  allowance = each(0, 1, 3)
  Permits.set_capacity("cpu", 9)
  holder = permits.acquire(Request { name: "holder", bundle: [("cpu", 1)], allowance: 0 }, 0s)
  _ticket = permits.ask(Request { name: "large", bundle: [("cpu", 9)], allowance })
  outcomes = simulate(only: [], () => cores.map([true, false, true, false, true], is_new => {
    if is_new { return work(1, 0, 0, 0s) }
    holder.take_more([("cpu", 1)]) catch :timed_out { return Outcome.timed_out }
    Outcome.done
  }))

  expect outcomes.count(outcome => outcome == :done) == allowance
}

test "a try that fits is granted, even while a larger one is being turned away" {
  small = Request { name: "small", bundle: [("cpu", 1)], allowance: 0 }
  _grant = permits.acquire(small, 0s)
  outcomes = simulate(only: [], () => cores.map([3, 1], cpu => work(cpu, 0, 0, 0s)))
  expect outcomes == [:timed_out, :done]
}

test "an endless stream of small requests doesn't starve a large one" {
  outcome = simulate(
    only: [],
    () => tasks.cancel_when(
      () => {
        _ = tasks.sleep(20ms)
        work(3, 2, 4, 10s)
      },
      () => tasks.each_index(3, n => {
        _ = tasks.sleep(3ms * n)
        while tasks.may_wait() { hold_one_cpu() }
      }),
    ),
  )
  expect outcome == :done
  expect_sound(3)
}

test "holders that keep taking back what they gave don't starve a large request" {
  outcome = simulate(
    only: [],
    () => tasks.cancel_when(
      () => {
        _ = tasks.sleep(20ms)
        work(3, 2, 4, 10s)
      },
      () => tasks.each_index(3, n => {
        _ = tasks.sleep(3ms * n)
        keep_taking_one_cpu() catch problem { expect problem == :canceled }
      }),
    ),
  )
  expect outcome == :done
  expect_sound(3)
}

fn keep_taking_one_cpu() {
  grant = permits.acquire(Request { name: "small", bundle: [], allowance: 0 }, 0s)
  loop {
    grant.take_more([("cpu", 1)]) catch :timed_out {}
    _ = tasks.sleep(10ms)
    grant.give_back([("cpu", grant.held("cpu"))])
  }
}

fn hold_one_cpu() {
  _grant = permits.acquire(
    Request { name: "small", bundle: [("cpu", 1)], allowance: 0 },
    forever,
  ) catch :canceled {
    return
  }

  _ = tasks.sleep(10ms)
}
