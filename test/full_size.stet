// Runs lines as long as users have them. The time limits leave room for a busy machine.

import permits { Blocker, Grant, Permits, Pool, Request, Ticket }
import random
import tasks

const gib = 1 << 30

fn one(resource: Str, allowance: Size = 0) -> Request {
  Request { name: "someone", bundle: [(resource, 1)], allowance }
}

fn line_up(size: Size, request: Request) -> List<Ticket> {
  List.filled_by(size, _ => permits.ask(request))
}

fn check(holds: Bool, rule: Str) {
  if not holds { panic("it should be that {rule}") }
}

// Returns how long it was until the last task was told.
fn time_out_together() -> Duration {
  with Permits = Pool([("gpu", 1)]) {
    holder = permits.acquire(one("gpu"), 0s)

    start = Clock.monotonic()
    tasks.each_index(20_000, _ => {
      asked = Clock.monotonic()
      _never = permits.acquire(one("gpu"), 1s) catch :timed_out {
        check(Clock.monotonic() - asked >= 1s, "nobody times out early")
        return
      }

      panic("the gpu is held")
    })

    time = Clock.monotonic() - start
    holder.release()
    permits.acquire(one("gpu"), 0s).release()
    time
  }
}

fn asking_for(bundle: [(Text, Int)], lends: Bool = false) -> Request {
  Request { name: "someone", bundle, allowance: 0, lends }
}

// Returns the numbers from 1 to `size`.
fn shuffled(size: Size) -> List<Int> {
  var numbers = List.filled_by(size, at => 1 + at), rng = random.new(1)
  rng.shuffle(edit numbers)
  numbers
}

fn time_out_with_different_amounts(lends: Bool) -> Duration {
  with Permits = Pool([("memory", 64 * gib)]) {
    _holder = permits.acquire(asking_for([("memory", 63 * gib)]), 0s)
    amounts = shuffled(50_000).map(step => gib + 32 * gib * step / 50_000)

    start = Clock.monotonic()
    tasks.each_index(amounts.size, at => {
      asked = Clock.monotonic()
      _never = permits.acquire(asking_for([("memory", amounts[at])], lends), 1s) catch :timed_out {
        check(Clock.monotonic() - asked >= 1s, "nobody times out early")
        return
      }

      panic("too little memory is free")
    })

    time = Clock.monotonic() - start
    check(Permits.available("memory") == gib, "what's free is available again")
    time
  }
}

fn is_waiting(ticket: Ticket) -> Bool { ticket.allowance_left() is not none }

fn is_refused(ticket: Ticket, resource: Str) -> Bool {
  _ = ticket.wait(0s) catch :too_large(named) { return named == resource }
  false
}

fn shrink_ahead_of_different_amounts() -> Duration {
  with Permits = Pool([("gpu", 1), ("memory", 64 * gib)]) {
    _holder = permits.acquire(asking_for([("gpu", 1), ("memory", 64 * gib)]), 0s)
    first = line_up(25_000, asking_for([("gpu", 1), ("memory", gib)]))
    rest = List.filled_by(25_000, at => permits.ask(asking_for([("memory", gib + at)])))

    start = Clock.monotonic()
    Permits.set_capacity("gpu", 0)

    time = Clock.monotonic() - start
    check(first.all(ticket => is_refused(ticket, "gpu")), "those who want the gpu are refused")
    check(rest.all(is_waiting), "the rest are still waiting")
    time
  }
}

fn shrink_under_lenders() -> Duration {
  with Permits = Pool([("memory", 50_000)]) {
    _holder = permits.acquire(asking_for([("memory", 50_000)]), 0s)
    amounts = shuffled(50_000)
    line = amounts.map(amount => permits.ask(asking_for([("memory", amount)], lends: true)))

    start = Clock.monotonic()
    Permits.set_capacity("memory", 25_000)

    time = Clock.monotonic() - start
    for at, ticket in line {
      is_right = if amounts[at] > 25_000 {
        is_refused(ticket, "memory")
      } else {
        is_waiting(ticket)
      }

      check(is_right, "just those who want too much are refused")
    }

    time
  }
}

fn serve_batch(allowance: Size) -> Duration {
  with Permits = Pool([("cpu", 8), ("memory", 100)]) {
    job = Request { name: "job", bundle: [("cpu", 1), ("memory", 2)], allowance }

    start = Clock.monotonic()
    line = line_up(50_000, job)
    for ticket in take line { ticket.collect(0s).release() }

    time = Clock.monotonic() - start
    check(Permits.usage("cpu")?.held == 0 and Permits.usage("memory")?.held == 0, "nothing is held")
    time
  }
}

fn serve_batch_with_lenders(allowance: Size) -> Duration {
  with Permits = Pool([("cpu", 8), ("memory", 100)]) {
    job = Request { name: "job", bundle: [("cpu", 1), ("memory", 2)], allowance }
    jobs = [job, Request { ..job, lends: true }]

    start = Clock.monotonic()
    line = List.filled_by(50_000, at => permits.ask(jobs[at % 2]))
    for ticket in take line { ticket.collect(0s).release() }

    time = Clock.monotonic() - start
    check(Permits.available("cpu") == 8 and Permits.available("memory") == 100, "all is available")
    time
  }
}

fn lender_of(memory: Int) -> Request {
  Request { name: "lender", bundle: [("gpu", 1), ("memory", memory)], allowance: 0, lends: true }
}

fn borrower_of(memory: Int) -> Request { Request { ..one("memory"), bundle: [("memory", memory)] } }

// Only the last lender holds anyone up, so a search from the front would go through them all.
fn hold_up_behind_lenders(amounts_differ: Bool) -> Duration {
  with Permits = Pool([("gpu", 1), ("memory", 100_000)]) {
    _gpu = permits.acquire(one("gpu"), 0s)

    start = Clock.monotonic()
    var line =
      List.filled_by(50_000, at => permits.ask(lender_of(if amounts_differ { 1 + at } else { 1 })))
    _last = permits.ask(lender_of(100_000))
    for _ in 0..50_000 {
      check(not permits.ask(borrower_of(1)).wait(0s), "the last lender goes first")
    }

    // A crowd is quick to leave too, though each member has the borrower looked at again.
    _borrower = permits.ask(borrower_of(1))
    if not amounts_differ { line.clear() }

    time = Clock.monotonic() - start
    Permits.set_capacity("memory", 0)  // This ends the line in a single step.
    time
  }
}

// Each job leaves too little for the lenders, so a search by amount would go through them all, only
// to find that they came later.
fn serve_ahead_of_lenders() -> Duration {
  with Permits = Pool([("gpu", 1), ("memory", 1 << 40)]) {
    _gpu = permits.acquire(one("gpu"), 0s)
    holder = permits.acquire(borrower_of(1 << 40), 0s)
    _first = permits.ask(lender_of(1))
    jobs = List.filled_by(25_000, at => permits.ask(borrower_of(100_000 + at)))
    _lenders = List.filled_by(25_000, at => permits.ask(lender_of((1 << 40) - at)))

    start = Clock.monotonic()
    holder.release()

    time = Clock.monotonic() - start
    check(jobs.all(ticket => ticket.wait(0s)), "every job is granted")
    Permits.set_capacity("memory", 0)
    time
  }
}

fn drop_all_but_one() -> Duration {
  with Permits = Pool([("gpu", 1)]) {
    holder = permits.acquire(one("gpu"), 0s)
    var line = line_up(50_000, one("gpu")), rng = random.new(1)
    kept = line.remove(24_999)
    rng.shuffle(edit line)

    start = Clock.monotonic()
    line.clear()

    time = Clock.monotonic() - start
    holder.release()
    check(kept.wait(0s), "the one that's left is granted")
    time
  }
}

// Each job waits behind one that can't be passed, and no two want the same memory.
fn serve_different_bundles_at_once() -> Duration {
  with Permits = Pool([("cpu", 50_000), ("memory", 1 << 40)]) {
    holder = permits.acquire(Request { ..one("cpu"), bundle: [("cpu", 50_000)] }, 0s)
    line = List.filled_by(50_000, at => {
      job = Request { name: "job", bundle: [("cpu", 1), ("memory", at)], allowance: 5 }
      permits.ask(if at % 2 == 0 { one("cpu") } else { job })
    })

    start = Clock.monotonic()
    holder.release()

    time = Clock.monotonic() - start
    check(line.all(ticket => ticket.wait(0s)), "everyone is granted")
    time
  }
}

fn hand_over_beside_line(allowance: Size) -> Duration {
  with Permits = Pool([("gpu", 1), ("disk", 1)]) {
    _gpu = permits.acquire(one("gpu"), 0s)
    var disk: Grant = permits.acquire(one("disk"), 0s)
    line = line_up(20_000, one("gpu", allowance))

    start = Clock.monotonic()
    for _ in 0..20_000 {
      ticket = permits.ask(one("disk"))
      disk.release()
      disk = ticket.collect(0s)
    }

    time = Clock.monotonic() - start
    check(line.all(ticket => not ticket.wait(0s)), "the gpu's line is still waiting")
    time
  }
}

fn files_of(amount: Int) -> List<(Text, Int)> {
  List.filled_by(50_000, at => ("file {at}", amount))
}

fn hand_over_every_file(lends: Bool) -> Duration {
  files = files_of(1)
  with Permits = Pool(files) {
    holder = permits.acquire(asking_for(files), 0s)
    ticket = permits.ask(asking_for(files, lends))

    start = Clock.monotonic()
    holder.release()

    time = Clock.monotonic() - start
    grant = ticket.collect(0s)
    check(files.all(((name, _)) => grant.held(name) == 1), "the waiter has every file")
    time
  }
}

// Returns how long it took to list the holders, and for them all to release.
fn wait_for_a_holder_of_each_file() -> (Duration, Duration) {
  files = files_of(1)
  with Permits = Pool(files) {
    holders = files.map(file => permits.acquire(asking_for([file]), 0s))
    ticket = permits.ask(asking_for(files))

    asked = Clock.monotonic()
    blockers = ticket.blockers()

    listing = Clock.monotonic() - asked
    expected = List.filled_by(files.size, at => {
      Blocker { id: holders[at].id(), name: "someone", reason: :holds, amounts: [files[at]] }
    })

    check(blockers == expected, "each holder is listed with its file, oldest first")

    start = Clock.monotonic()
    for holder in take holders {
      check(is_waiting(ticket), "the waiter isn't granted early")
      holder.release()
    }

    releasing = Clock.monotonic() - start
    check(ticket.wait(0s), "the last release grants the waiter")
    (listing, releasing)
  }
}

fn pass_a_lender_of_each_file(capacity: Int, allowance_left: Int) -> Duration {
  files = files_of(1)
  with Permits = Pool(files_of(capacity) + [("gpu", 1)]) {
    _gpu = permits.acquire(one("gpu"), 0s)
    line = files.map(file => permits.ask(Request {
      ..asking_for([("gpu", 1), file], lends: true),
      allowance: 5,
    }))

    start = Clock.monotonic()
    _grant = permits.acquire(asking_for(files), 0s)

    time = Clock.monotonic() - start
    check(line.all(ticket => ticket.allowance_left() == allowance_left), "only a pass counts")
    time
  }
}

// Each extra is a new resource, so a call that went through the grant would get slower and slower.
fn take_many_resources() -> Duration {
  files = files_of(1)
  with Permits = Pool(files) {
    grant = permits.acquire(Request { name: "holder", bundle: [], allowance: 0 }, 0s)

    start = Clock.monotonic()
    for file in files { grant.take_more([file]) }
    check(files.all(((name, _)) => grant.held(name) == 1), "the grant has every file")
    grant.release()

    time = Clock.monotonic() - start
    check(files.all(((name, _)) => Permits.available(name) == 1), "every file is back")
    time
  }
}

// The first 100 extras pass the whole line, and the rest are refused.
fn take_more_ahead_of_line() -> Duration {
  with Permits = Pool([("gpu", 1), ("memory", 1000)]) {
    grant = permits.acquire(one("gpu"), 0s)
    job = Request { name: "job", bundle: [("gpu", 1), ("memory", 1)], allowance: 100 }
    line = line_up(50_000, job)

    start = Clock.monotonic()
    for _ in 0..50_000 {
      grant.take_more([("memory", 1)]) catch :timed_out {}
    }

    time = Clock.monotonic() - start
    check(grant.held("memory") == 100, "the holder takes more as often as the line allows")
    check(line.all(ticket => ticket.allowance_left() == 0), "each extra passed everyone")
    time
  }
}

fn is_quick(what: Str, time: Duration, limit: Duration) -> Bool {
  Console.print("{what}: {time}, of at most {limit}")
  time < limit
}

fn main() -> u8 {
  var verdicts = List<Bool>()
  verdicts.push(is_quick("timeouts of 1s", time_out_together(), 2s))
  for lends in [false, true] {
    time = time_out_with_different_amounts(lends)
    verdicts.push(is_quick("timeouts of 1s for different amounts, lending {lends}", time, 3s))
  }

  verdicts.push(is_quick("a shrink ahead of a line", shrink_ahead_of_different_amounts(), 1s))
  verdicts.push(is_quick("a shrink under lenders", shrink_under_lenders(), 1s))
  for allowance in [0, 5, 1_000_000] {
    verdicts.push(is_quick("a batch with allowance {allowance}", serve_batch(allowance), 2s))
  }

  for allowance in [0, 5] {
    time = serve_batch_with_lenders(allowance)
    verdicts.push(is_quick("a batch that half lends, with allowance {allowance}", time, 2s))
  }

  verdicts.push(is_quick("waiting behind a crowd of lenders", hold_up_behind_lenders(false), 2s))
  verdicts.push(is_quick("waiting behind different lenders", hold_up_behind_lenders(true), 2s))
  verdicts.push(is_quick("one release ahead of different lenders", serve_ahead_of_lenders(), 2s))
  verdicts.push(is_quick("leaving in a shuffled order", drop_all_but_one(), 2s))
  verdicts.push(
    is_quick("one release for different bundles", serve_different_bundles_at_once(), 2s)
  )
  for allowance in [0, 5] {
    time = hand_over_beside_line(allowance)
    verdicts.push(is_quick("handovers beside a line with allowance {allowance}", time, 500ms))
  }

  for lends in [false, true] {
    time = hand_over_every_file(lends)
    verdicts.push(is_quick("handing over every file, lending {lends}", time, 1s))
  }

  (listing, releasing) = wait_for_a_holder_of_each_file()
  verdicts.push(is_quick("listing a holder of each file", listing, 1s))
  verdicts.push(is_quick("releasing each file in turn", releasing, 2s))
  verdicts.push(is_quick("borrowing every file", pass_a_lender_of_each_file(2, 5), 1s))
  verdicts.push(is_quick("passing a lender of each file", pass_a_lender_of_each_file(1, 4), 1s))
  verdicts.push(is_quick("taking many resources one by one", take_many_resources(), 2s))
  verdicts.push(is_quick("taking more ahead of a line", take_more_ahead_of_line(), 2s))

  if verdicts.has(false) { 1 } else { 0 }
}
