// Tries lending case by case, through the public interface alone.

import permits { Permits, Pool }
import ./helpers { asks, described, holds }

test "a lender lends all but what it wants" with Permits = Pool([("gpu", 1), ("memory", 1000)]) {
  ann = holds("ann", [("gpu", 1)])
  bo = asks("bo", [("gpu", 1), ("memory", 100)], lends: true)
  expect Permits.available("memory") == 900
  _cy = holds("cy", [("memory", 600)])
  expect holds("di", [("memory", 301)]) fails :timed_out
  _di = holds("di", [("memory", 300)])
  expect Permits.available("memory") == 0

  ann.release()
  expect bo.wait(0s)
}

test "a waiter lends nothing unless it says so"
    with Permits = Pool([("gpu", 1), ("memory", 1000)]) {
  _ann = holds("ann", [("gpu", 1)])
  _bo = asks("bo", [("gpu", 1), ("memory", 100)])
  expect Permits.available("memory") == 0
  expect holds("cy", [("memory", 1)]) fails :timed_out
}

test "only a grant that leaves a lender too little uses its allowance"
    with Permits = Pool([("gpu", 1), ("cpu", 10)]) {
  _ann = holds("ann", [("gpu", 1)])
  bo = asks("bo", [("gpu", 1), ("cpu", 4)], 1, lends: true)
  cy = holds("cy", [("cpu", 6)])
  expect bo.allowance_left() == 1 and Permits.available("cpu") == 4
  _di = holds("di", [("cpu", 1)])
  expect bo.allowance_left() == 0 and Permits.available("cpu") == 0

  ed = asks("ed", [("cpu", 2)])
  expect described(ed) == ["bo goes first for 4 cpu"]
  cy.give_back([("cpu", 2)])
  expect not ed.wait(0s)
  cy.give_back([("cpu", 1)])
  expect ed.wait(0s)
}

test "each lender is judged alone" with Permits = Pool([("gpu", 1), ("cpu", 10)]) {
  _ann = holds("ann", [("gpu", 1)])
  _bo = asks("bo", [("gpu", 1), ("cpu", 4)], lends: true)
  cy = asks("cy", [("gpu", 1), ("cpu", 6)], lends: true)
  expect Permits.available("cpu") == 4
  _small = holds("small", [("cpu", 1)])

  di = asks("di", [("cpu", 4)])
  expect described(di) == ["cy goes first for 6 cpu"]
  _ = take cy
  expect di.wait(0s)
}

test "a waiter that doesn't lend competes, even beside a lender for the same bundle"
    with Permits = Pool([("gpu", 1), ("cpu", 10)]) {
  _ann = holds("ann", [("gpu", 1)])
  bo = asks("bo", [("gpu", 1), ("cpu", 4)], 3, lends: true)
  cy = asks("cy", [("gpu", 1), ("cpu", 4)], 1)
  _di = holds("di", [("cpu", 1)])
  expect bo.allowance_left() == 3 and cy.allowance_left() == 0
  expect holds("ed", [("cpu", 1)]) fails :timed_out
  expect Permits.available("cpu") == 0
}

test "a larger capacity can leave enough for both, and a shrink takes nothing back"
    with Permits = Pool([("gpu", 1), ("cpu", 10), ("memory", 10)]) {
  ann = holds("ann", [("gpu", 1)])
  bo = asks("bo", [("gpu", 1), ("cpu", 4), ("memory", 4)], lends: true)
  cy = asks("cy", [("cpu", 2), ("memory", 7)])
  expect described(cy) == ["bo goes first for 4 memory"]
  Permits.set_capacity("memory", 11)
  grant = cy.collect(0s)

  Permits.set_capacity("memory", 8)
  ann.release()
  expect grant.held("memory") == 7 and described(bo) == ["cy holds 7 memory"]
}

test "a lender has nothing to lend of what it lacks" with Permits = Pool([("cpu", 4)]) {
  ann = holds("ann", [("cpu", 2)])
  big = asks("big", [("cpu", 3)], lends: true)
  expect holds("small", [("cpu", 1)]) fails :timed_out
  expect Permits.available("cpu") == 0

  ann.give_back([("cpu", 1)])
  expect big.wait(0s) and big.allowance_left() is none
  expect Permits.available("disk") is none
}

test "each grant of one release is judged by what's free just before it"
    with Permits = Pool([("gpu", 1), ("cpu", 10)]) {
  _ann = holds("ann", [("gpu", 1)])
  al = holds("al", [("cpu", 10)])
  bo = asks("bo", [("gpu", 1), ("cpu", 4)], 1, lends: true)
  s1 = asks("s1", [("cpu", 3)])
  s2 = asks("s2", [("cpu", 3)])
  s3 = asks("s3", [("cpu", 3)])
  s4 = asks("s4", [("cpu", 3)])
  al.release()
  expect s1.wait(0s) and s2.wait(0s) and s3.wait(0s) and bo.allowance_left() == 0

  s1.collect(0s).release()
  expect not s4.wait(0s) and described(s4) == ["bo goes first for 4 cpu"]
  s2.collect(0s).release()
  expect s4.wait(0s)
}

test "the largest amounts can be lent"
    with Permits = Pool([("gpu", 1), ("memory", Int.max_value())]) {
  most = Int.max_value()
  wanted = each(1, 1 << 62, most - 1, most)
  _ann = holds("ann", [("gpu", 1)])
  _bo = asks("bo", [("gpu", 1), ("memory", wanted)], lends: true)
  expect Permits.available("memory") == most - wanted
  expect holds("cy", [("memory", most - wanted + 1)]) fails :timed_out
  _cy = holds("cy", [("memory", most - wanted)])

  Permits.set_capacity("memory", wanted)
  expect described(asks("di", [("memory", wanted)])).has("bo goes first for {wanted} memory")
}

test "a shrink serves those behind the waiter that it refuses, as far as a lender allows"
    with Permits = Pool([("gpu", 1), ("memory", 10)]) {
  _ann = asks("ann", [("gpu", 1), ("memory", 4)]).collect(0s)
  bo = asks("bo", [("memory", 9)])
  cy = asks("cy", [("memory", 7)], 5)
  di = asks("di", [("gpu", 1), ("memory", 2)], lends: true)
  ed = asks("ed", [("memory", 1)])
  fay = asks("fay", [("memory", 2)])
  gus = asks("gus", [("memory", 1)])
  expect not (bo.wait(0s) or cy.wait(0s) or di.wait(0s))
  expect not (ed.wait(0s) or fay.wait(0s) or gus.wait(0s))

  Permits.set_capacity("memory", 8)
  expect bo.wait(0s) fails :too_large("memory")
  expect ed.wait(0s) and cy.allowance_left() == 4
  expect described(fay) == ["di goes first for 2 memory"]
  expect described(gus) == ["fay goes first for 2 memory"]

  _ = take fay
  expect gus.wait(0s) and cy.allowance_left() == 3 and Permits.usage("memory")?.held == 6
}
