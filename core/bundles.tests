test "repeats are added up, and zeros are left out" {
  bundle = of([("cpu", 2), ("disk", 0), ("ram", 1), ("cpu", 3)])
  expect bundle.size == 2 and amount_of(bundle, "cpu") == 5 and amount_of(bundle, "ram") == 1
  expect amount_of(bundle, "disk") == 0
}

test "a negative amount is refused, even if the total isn't negative" {
  expect of([("cpu", 2), ("cpu", -1)]) fails :negative_amount("cpu")
}

test "a total that overflows is refused" {
  expect of([("cpu", Int.max_value()), ("cpu", 1)]) fails :too_large("cpu")
}

test "bundles have the same listing just when they have the same amounts" {
  listed = listing(of([("cpu", 2), ("ram", 1)]))
  expect listing(of([("ram", 1), ("cpu", 1), ("disk", 0), ("cpu", 1)])) == listed
  expect listing(of([("cpu", 1), ("ram", 2)])) != listed and listing(of([("cpu", 2)])) != listed
}
