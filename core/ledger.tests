// Ann holds 3 of 4 cpu and 2 of 2 ram, under id 1.
fn ledger_with_ann() -> Ledger {
  var ledger = Ledger()
  ledger.set_capacity("cpu", 4)
  ledger.set_capacity("ram", 2)
  ledger.grant(1, Holder { name: "ann", bundle: bundles.of([("cpu", 3), ("ram", 2)]) })
  ledger
}

test "a bundle fits only if all of it does" {
  ledger = ledger_with_ann()
  expect ledger.fits(bundles.of([("cpu", 1)]))
  expect not ledger.fits(bundles.of([("cpu", 2)]))
  expect not ledger.fits(bundles.of([("cpu", 1), ("ram", 1)]))
  expect not ledger.fits(bundles.of([("disk", 1)]))
}

test "a grant comes back in parts, and each unit only once" {
  var ledger = ledger_with_ann()
  ledger.give_back(1, bundles.of([("cpu", 1), ("ram", 2)]))
  expect ledger.held("cpu") == 2 and ledger.held("ram") == 0
  expect ledger.grants[1].bundle == bundles.of([("cpu", 2)])

  ledger.release(1)
  ledger.release(1)
  expect ledger.held("cpu") == 0 and ledger.held("ram") == 0 and ledger.grants.is_empty()
}

test "giving back too much of one resource gives back none of the others" {
  var ledger = ledger_with_ann()
  expect ledger.give_back(1, bundles.of([("cpu", 1), ("ram", 3)])) fails :not_held("ram")
  expect ledger.give_back(2, bundles.of([("cpu", 1)])) fails :not_held("cpu")
  expect ledger.held("cpu") == 3 and ledger.held_by(1, "cpu") == 3
}

test "after a shrink, nothing fits until enough has come back" {
  var ledger = ledger_with_ann()
  one_cpu = bundles.of([("cpu", 1)])
  ledger.set_capacity("cpu", 2)
  expect ledger.held_by(1, "cpu") == 3 and not ledger.fits(one_cpu)
  ledger.give_back(1, one_cpu)
  expect not ledger.fits(one_cpu)
  ledger.give_back(1, one_cpu)
  expect ledger.fits(one_cpu)
}

test "what a grant takes later comes back with the rest, and only once" {
  var ledger = ledger_with_ann()
  ledger.set_capacity("disk", 5)
  ledger.take_more(1, bundles.of([("cpu", 1), ("disk", 2)]), place: 2)
  expect ledger.held("cpu") == 4 and ledger.held("ram") == 2 and ledger.held("disk") == 2
  expect ledger.grants[1]
    == Holder { name: "ann", bundle: bundles.of([("cpu", 4), ("ram", 2), ("disk", 2)]) }

  ledger.release(1)
  ledger.release(1)
  expect ledger.resources.all((_, usage) => usage.held == 0) and ledger.grants.is_empty()
}
