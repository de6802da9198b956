// Tries corners that are easy to change by accident, through the public interface alone.

import permits { Permits, Pool, Usage }
import ./helpers { asks, described, holds, when_canceled, when_late }

test "a shrink doesn't take back a bundle that's granted but not yet collected"
    with Permits = Pool([("cpu", 2)]) {
  ann = holds("ann", [("cpu", 2)])
  bo = asks("bo", [("cpu", 2)])
  ann.release()
  Permits.set_capacity("cpu", 0)
  expect Permits.usage("cpu") == Usage { capacity: 0, held: 2 } and Permits.available("cpu") == 0

  grant = bo.collect(0s)
  expect grant.held("cpu") == 2
  grant.release()
  expect Permits.usage("cpu")?.held == 0
}

test "a ticket keeps its place through a canceled or late wait, which succeeds once it's granted"
    with Permits = Pool([("cpu", 1)]) {
  ann = holds("ann", [("cpu", 1)])
  bo = asks("bo", [("cpu", 1)])
  cy = asks("cy", [("cpu", 1)])
  when_canceled(() => { expect bo.wait(1s) fails :canceled })
  when_late(() => { expect bo.wait(1s) fails :timed_out })

  ann.release()
  expect bo.wait(0s) and not cy.wait(0s)
  when_canceled(() => { expect bo.wait(1s) })
  when_late(() => { expect bo.wait(1s) })
}

test "a resource may have a capacity of 0, and its name has to match exactly"
    with Permits = Pool([("cpu", 4), ("tape", 0)]) {
  expect Permits.available("tape") == 0
  expect holds("ann", [("tape", 1)]) fails :too_large("tape")
  expect holds("ann", [("cpu", 1), ("tape", 0)]).held("cpu") == 1
  expect holds("ann", [("Cpu", 1)]) fails :unknown_resource("Cpu")

  Permits.set_capacity("tape", 1)
  expect holds("ann", [("tape", 1)]).held("tape") == 1
}

test "a list to give back is read as a bundle is, and all of it has to be held"
    with Permits = Pool([("cpu", 4), ("memory", 8)]) {
  ann = holds("ann", [("cpu", 3)])
  expect ann.give_back([("disk", 1)]) fails :not_held("disk")
  expect ann.give_back([("memory", 1)]) fails :not_held("memory")
  expect ann.give_back([("cpu", 2), ("cpu", 2)]) fails :not_held("cpu")
  expect ann.held("cpu") == 3

  ann.give_back([("disk", 0)])
  ann.give_back([("cpu", 1), ("cpu", 1)])
  expect ann.held("cpu") == 1
}

test "a bundle is refused for a negative amount, or else for its first fault"
    with Permits = Pool([("cpu", 4)]) {
  expect asks("ann", [("disk", 1), ("cpu", 5)]) fails :unknown_resource("disk")
  expect asks("ann", [("cpu", 5), ("disk", 1)]) fails :too_large("cpu")
  expect asks("ann", [("disk", 1), ("cpu", 5), ("cpu", -1)]) fails :negative_amount("cpu")
}

test "a waiter that's passed for one resource after another is granted when the last comes back"
    with Permits = Pool([("cpu", 1), ("disk", 1), ("gpu", 1)]) {
  ann = holds("ann", [("cpu", 1)])
  bo = asks("bo", [("cpu", 1), ("disk", 1), ("gpu", 1)], 2)
  cy = holds("cy", [("disk", 1)])
  ann.release()
  expect described(bo) == ["cy holds 1 disk"] and bo.allowance_left() == 1

  di = holds("di", [("cpu", 1)])
  cy.release()
  expect described(bo) == ["di holds 1 cpu"] and bo.allowance_left() == 0
  expect holds("ed", [("gpu", 1)]) fails :timed_out

  di.release()
  expect bo.wait(0s)
}

test "the second of two lenders may have to wait for what was lent"
    with Permits = Pool([("gpu", 2), ("memory", 10)]) {
  ann = holds("ann", [("gpu", 2)])
  bo = asks("bo", [("gpu", 1), ("memory", 4)], lends: true)
  cy = asks("cy", [("gpu", 1), ("memory", 4)], lends: true)
  di = holds("di", [("memory", 6)])
  ann.release()
  expect bo.wait(0s) and described(cy) == ["bo holds 4 memory", "di holds 6 memory"]

  di.give_back([("memory", 3)])
  expect not cy.wait(0s)
  di.give_back([("memory", 1)])
  expect cy.wait(0s)
}
