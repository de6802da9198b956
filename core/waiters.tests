const cpu: Text = "cpu"
const ram: Text = "ram"

fn ledger_with(cpus: Count) -> Ledger {
  var ledger = Ledger()
  ledger.set_capacity(cpu, cpus)
  ledger.set_capacity(ram, 9)
  ledger
}

// Each has its cpu, its ram and its allowance. Their ids count from 1, and they watch the cpu if
// they want any.
fn waiting(requests: [(Int, Int, Count)]) -> Waiters {
  var waiters = Waiters()
  for at, (cpus, rams, allowance) in requests {
    bundle = bundles.of([("cpu", cpus), ("ram", rams)])
    waiters.add(
      Waiter { id: at + 1, name: "someone", bundle, allowance },
      if cpus > 0 { cpu } else { ram },
    )
  }

  waiters
}

test "the search skips the waiters that lack room, and those that watch other resources" {
  waiters = waiting([(3, 0, 1), (2, 1, 0), (1, 0, 0), (0, 1, 0)])
  expect waiters.next_that_fits(ledger_with(3), cpu, 0) == 1
  expect waiters.next_that_fits(ledger_with(2), cpu, 0) == 2
  expect waiters.next_that_fits(ledger_with(1), cpu, 0) == 3
  expect waiters.next_that_fits(ledger_with(0), cpu, 0) is none
  expect waiters.next_that_fits(ledger_with(1), ram, 0) == 4
}

test "a front moves on to another resource that blocks it, if there is one" {
  var waiters = waiting([(1, 10, 1), (1, 9, 1)])
  expect waiters.watch_again(ledger_with(1), 1) and not waiters.watch_again(ledger_with(1), 2)
  expect waiters.watched == Map.of_pairs([(1, ram), (2, cpu)])
  expect waiters.next_that_fits(ledger_with(1), cpu, 0) == 2
}

test "a resource is saved only from those behind a waiter that can't be passed" {
  var waiters = waiting([(3, 0, 1), (2, 1, 0)])
  expect waiters.filing.saved_before(cpu, 2) == :amount(0)
  expect [cpu, ram].all(resource => waiters.filing.saved_before(resource, 3) == :all)

  expect waiters.remove(2).id == 2
  expect [cpu, ram].all(resource => waiters.filing.saved_before(resource, 3) == :amount(0))
}

test "a grant passes each earlier competitor once, however many resources they share" {
  var waiters = waiting([(2, 1, 2), (0, 1, 1), (2, 0, 5), (2, 1, 0)])
  _ = waiters.remove(3)
  waiters.count_pass(ledger_with(1), 3, bundles.of([("cpu", 1), ("ram", 1)]))
  expect [1, 2, 4].map(id => Int(waiters.by_id[id].passes)) == [1, 1, 0]
  expect waiters.obstacle(ledger_with(1), 3, bundles.of([("ram", 1)])) == ram
  expect waiters.obstacle(ledger_with(1), 3, bundles.of([("cpu", 1)])) is none
}

test "nobody wants a resource once its last waiter has gone" {
  var waiters = waiting([(1, 1, 0), (1, 0, 0)])
  _ = waiters.remove(1)
  expect waiters.anyone_wants(cpu) and not waiters.anyone_wants(ram)
}

test "each crowd has one front, and the next member takes over when it goes" {
  var waiters = waiting([(1, 1, 1), (2, 0, 1), (1, 1, 0), (1, 1, 5), (2, 0, 1)])
  expect waiters.watched == Map.of_pairs([(1, cpu), (2, cpu)])

  _ = waiters.remove(3)
  expect waiters.watched == Map.of_pairs([(1, cpu), (2, cpu)])

  _ = waiters.remove(1)
  expect waiters.watched == Map.of_pairs([(2, cpu), (4, cpu)])

  for id in [5, 2, 4] { _ = waiters.remove(id) }
  expect waiters == Waiters()
}
