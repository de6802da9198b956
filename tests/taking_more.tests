// Tries taking more case by case, through the public interface alone.

import permits { Grant, Permits, Pool }
import sim
import tasks
import ./helpers { asks, described, holds, when_canceled, when_late }

// These two return connections and memory.
fn held(grant: Grant) -> (Int, Int) { (grant.held("connections"), grant.held("memory")) }

fn in_use() -> (Int, Int) {
  connections = Permits.usage("connections") else panic("it's in the pool")
  memory = Permits.usage("memory") else panic("it's in the pool")
  (connections.held, memory.held)
}

with Permits = Pool([("connections", 4), ("memory", 8)])

test "an extra joins the grant, and goes back like the rest" {
  ann = holds("ann", [("connections", 1), ("memory", 2)])
  id = ann.id()
  ann.take_more([("connections", 1), ("memory", 2)])
  expect ann.id() == id and held(ann) == (2, 4) and in_use() == (2, 4)
  ann.give_back([("memory", 3)])
  expect held(ann) == (2, 1)
  ann.release()
  expect in_use() == (0, 0)
}

test "a holder gets all of the extra or none of it" {
  ann = holds("ann", [("connections", 1), ("memory", 2)])
  _bo = holds("bo", [("memory", 5)])
  expect ann.take_more([("connections", 1), ("memory", 2)]) fails :timed_out
  expect held(ann) == (1, 2) and in_use() == (1, 7)
  ann.take_more([("connections", 1), ("memory", 1)])
  expect held(ann) == (2, 3) and Permits.available("memory") == 0
}

test "the list is read as a request's bundle is" {
  ann = holds("ann", [("memory", 2)])
  expect ann.take_more([("memory", 7)]) fails :too_large("memory")
  expect ann.take_more([("memory", Int.max_value())]) fails :too_large("memory")
  expect ann.take_more([("memory", -1)]) fails :negative_amount("memory")
  expect ann.take_more([("memory", 1), ("disk", 1)]) fails :unknown_resource("disk")
  ann.take_more([])
  ann.take_more([("disk", 0)])
  expect held(ann) == (0, 2) and in_use() == (0, 2)
  ann.take_more([("memory", 1), ("memory", 5)])
  expect held(ann) == (0, 8)
}

test "a bad list is refused for that, even if it starts with something that isn't free" {
  ann = holds("ann", [("memory", 2)])
  _bo = holds("bo", [("connections", 4)])
  expect ann.take_more([("connections", 1), ("memory", 7)]) fails :too_large("memory")
  expect ann.take_more([("connections", 1), ("memory", -1)]) fails :negative_amount("memory")
  expect ann.take_more([("connections", 1), ("disk", 1)]) fails :unknown_resource("disk")
}

test "the largest amounts can be taken" {
  most = Int.max_value()
  Permits.set_capacity("memory", most)
  ann = holds("ann", [("memory", 1)])
  expect ann.take_more([("memory", most)]) fails :too_large("memory")
  ann.take_more([("memory", most - 1)])
  expect held(ann) == (0, most) and ann.take_more([("memory", most)]) fails :too_large("memory")
}

test "a grant that has given everything back can take more, and a panic frees it" {
  sim.allow_panics(1)
  expect tasks.isolated(() => {
    ann = holds("ann", [("connections", 2)])
    ann.give_back([("connections", 2)])
    ann.take_more([("memory", 3)])
    if held(ann) == (0, 3) { panic("a bug") }
  }) fails tasks.StopReport { reason: :panic, .. }

  expect in_use() == (0, 0)
}

test "after a shrink, only the listed resources have to fit" {
  ann = holds("ann", [("memory", 6)])
  bo = holds("bo", [("memory", 1)])
  Permits.set_capacity("memory", 4)
  ann.take_more([("connections", 1)])
  ann.take_more([("memory", 0)])
  expect ann.take_more([("memory", 1)]) fails :too_large("memory")
  expect bo.take_more([("memory", 1)]) fails :timed_out
  ann.give_back([("memory", 4)])
  bo.take_more([("memory", 1)])
  expect held(ann) == (1, 2) and held(bo) == (0, 2)
}

test "a holder that took more is one blocker, in its old place" {
  ann = holds("ann", [("memory", 2)])
  bo = holds("bo", [("memory", 2)])
  ann.take_more([("memory", 3)])
  cy = asks("cy", [("memory", 8)])
  expect described(cy) == ["ann holds 5 memory", "bo holds 2 memory"]
  ann.release()
  bo.release()
  expect cy.wait(0s)
}

test "a task that's canceled or past its deadline can't take more" {
  extra: List<(Text, Int)> = each([("memory", 1)], [], [("memory", -1)])
  ann = holds("ann", [("connections", 1)])
  when_canceled(() => { expect ann.take_more(extra) fails :canceled })
  when_late(() => { expect ann.take_more(extra) fails :timed_out })
  expect in_use() == (1, 0)
}

test "an extra uses the allowance of a younger waiter, and then can't take what's saved for it" {
  ann = holds("ann", [("memory", 2)])
  bo = asks("bo", [("memory", 8)], 2)
  ann.take_more([("connections", 1)])
  expect bo.allowance_left() == 2
  ann.take_more([("memory", 1), ("memory", 1)])
  expect bo.allowance_left() == 1
  ann.take_more([("memory", 1)])
  expect bo.allowance_left() == 0 and ann.take_more([("memory", 1)]) fails :timed_out

  // Not even what it has just given back.
  ann.give_back([("memory", 1)])
  expect ann.take_more([("memory", 1)]) fails :timed_out
  ann.take_more([("connections", 1)])
  expect held(ann) == (2, 4) and described(bo) == ["ann holds 4 memory"]
  ann.release()
  expect bo.wait(0s)
}

test "an extra doesn't count against those who come after it" {
  ann = holds("ann", [("memory", 2)])
  ann.take_more([("memory", 1)])
  bo = asks("bo", [("memory", 8)], 1)
  expect bo.allowance_left() == 1
}

test "an extra competes with a lender only if it would leave too little" {
  allowance = each(0, 1)
  al = holds("al", [("connections", 4)])
  ann = holds("ann", [("memory", 2)])
  bo = asks("bo", [("connections", 1), ("memory", 3)], allowance, lends: true)
  ann.take_more([("memory", 3)])
  expect bo.allowance_left() == allowance
  for _ in 0..allowance { ann.take_more([("memory", 1)]) }
  expect bo.allowance_left() == 0 and ann.take_more([("memory", 1)]) fails :timed_out

  al.release()
  expect bo.wait(0s) == (allowance == 0)
}
