fn line_with(capacities: [(Text, Int)]) -> Line {
  var line = Line()
  for (resource, capacity) in capacities { line.add_resource(resource, capacity) }
  line
}

fn Line.ask_for(edit self, amounts: [(Text, Int)], allowance: Count = 0) -> Int {
  @ask("someone", bundles.of(amounts), allowance)
}

fn Line.is_granted(self, id: Int) -> Bool { @ledger.grants.has(id) }

test "a waiter holds nothing until its whole bundle is free" {
  var line = line_with([("cpu", 3), ("ram", 2)])
  holder = line.ask_for([("ram", 2)])
  waiter = line.ask_for([("cpu", 3), ("ram", 2)])
  expect line.give_back(holder, bundles.of([("ram", 1)])) == []
  expect line.ledger.held("cpu") == 0 and line.ledger.held("ram") == 1
  expect line.give_back(holder, bundles.of([("ram", 1)])) == [waiter]
  expect line.ledger.held("cpu") == 3 and line.ledger.held("ram") == 2
}

test "a request is passed exactly as often as it allows, and then goes first" {
  allowance = each(0..4)
  var line = line_with([("cpu", 3)])
  holder = line.ask_for([("cpu", 1)])
  large = line.ask_for([("cpu", 3)], allowance)
  for _ in 0..allowance {
    passer = line.ask_for([("cpu", 1)])
    expect line.is_granted(passer)
    expect line.leave(passer) == []
  }

  small = line.ask_for([("cpu", 1)])
  expect not line.is_granted(small)
  expect line.leave(holder) == [large]
  expect line.leave(large) == [small]
}

test "an allowance can run out partway through one release" {
  var line = line_with([("cpu", 4)])
  holder = line.ask_for([("cpu", 4)])
  _ = line.ask_for([("cpu", 4)], 2)
  smalls = [line.ask_for([("cpu", 1)]), line.ask_for([("cpu", 1)]), line.ask_for([("cpu", 1)])]
  expect line.give_back(holder, bundles.of([("cpu", 3)])) == smalls[..2]
}

test "requests for other resources, or for nothing, aren't passes" {
  var line = line_with([("cpu", 1), ("ram", 5)])
  _ = line.ask_for([("cpu", 1)])
  waiter = line.ask_for([("cpu", 1)], each(0, 1))
  ids = [line.ask_for([("ram", 1)]), line.ask_for([("ram", 1), ("cpu", 0)]), line.ask_for([])]
  expect ids.all(id => line.is_granted(id)) and line.waiters.by_id[waiter].passes == 0
}

test "all of a bundle's resources are saved for it, until it leaves" {
  var line = line_with([("cpu", 1), ("ram", 5)])
  _ = line.ask_for([("cpu", 1)])
  both = line.ask_for([("cpu", 1), ("ram", 1)])
  ram_only = line.ask_for([("ram", 1)])
  expect not line.is_granted(ram_only)
  expect line.leave(both) == [ram_only]
  expect line.leave(both) == []
}

test "an extra passes a waiter exactly as often as it allows, whichever of them came first" {
  allowance = each(0..4)
  var line = line_with([("cpu", 9)])
  older = line.ask_for([("cpu", 1)])
  large = line.ask_for([("cpu", 9)], allowance)
  holder = each(older, line.ask_for([]))
  one_cpu = bundles.of([("cpu", 1)])
  for _ in 0..allowance { line.take_more(holder, one_cpu) }
  expect line.take_more(holder, one_cpu) fails :timed_out
  expect line.ledger.held("cpu") == 1 + allowance and line.waiters.by_id[large].passes == allowance
}

test "an extra that's refused changes nothing" {
  var line = line_with([("cpu", 4), ("ram", 2)])
  holder = line.ask_for([("cpu", 1)])
  _ = [line.ask_for([("ram", 2)]), line.ask_for([("cpu", 4)], 1)]
  before = copy line
  expect line.take_more(holder, bundles.of([("cpu", 1), ("ram", 1)])) fails :timed_out
  expect line.take_more(holder, bundles.of([("ram", 1), ("cpu", 4)])) fails :too_large("cpu")
  expect line.take_more(holder, bundles.of([("ram", 1), ("gpu", 1)])) fails :unknown_resource("gpu")
  expect line.waiters == before.waiters and line.next_id == before.next_id
  expect line.ledger.resources == before.ledger.resources
    and line.ledger.grants == before.ledger.grants
}

test "a request that could never be granted is refused" {
  var line = line_with([("cpu", 2)])
  expect line.ask_for([("cpu", 3)]) fails :too_large("cpu")
  expect line.ask_for([("cpu", 1), ("gpu", 1)]) fails :unknown_resource("gpu")
  expect line.waiters.by_id.is_empty() and line.ledger.grants.is_empty()
}

test "a resource is added once, with a capacity that isn't negative" {
  expect line_with([("cpu", 2), ("cpu", 2)]) fails :duplicate_resource("cpu")
  expect line_with([("cpu", -1)]) fails :negative_amount("cpu")
}

test "the largest amounts don't overflow" {
  most = Int.max_value()
  var line = line_with([("cpu", most)])
  first = line.ask_for([("cpu", most)], most)
  second = line.ask_for([("cpu", most)], most)
  expect line.leave(first) == [second]
}

test "growing a resource grants the waiters that now fit" {
  var line = line_with([("cpu", 2)])
  _ = line.ask_for([("cpu", 2)])
  waiters = [line.ask_for([("cpu", 2)]), line.ask_for([("cpu", 1)]), line.ask_for([("cpu", 1)])]
  expect line.set_capacity("cpu", 5) == Resized { granted: waiters[..2], refused: [] }
}

test "shrinking keeps the grants, and refuses only the waiters that can never fit" {
  var line = line_with([("cpu", 4), ("ram", 1)])
  holder = line.ask_for([("cpu", 4)])
  large = line.ask_for([("cpu", 3), ("ram", 1)])
  exact = line.ask_for([("cpu", 2)])
  behind_large = line.ask_for([("ram", 1)])
  expect line.set_capacity("cpu", 2) == Resized { granted: [behind_large], refused: [large] }
  expect line.ledger.held_by(holder, "cpu") == 4
  expect line.give_back(holder, bundles.of([("cpu", 3)])) == []
  expect line.leave(holder) == [exact]
}

test "a bad capacity changes nothing" {
  var line = line_with([("cpu", 1)])
  _ = [line.ask_for([("cpu", 1)]), line.ask_for([("cpu", 1)])]
  before = copy line
  expect line.set_capacity("cpu", -1) fails :negative_amount("cpu")
  expect line.set_capacity("gpu", 1) fails :unknown_resource("gpu")
  expect line.waiters == before.waiters and line.next_id == before.next_id
  expect line.ledger.resources == before.ledger.resources
    and line.ledger.grants == before.ledger.grants
}
