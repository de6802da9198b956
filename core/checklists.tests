test "a resource is looked at once, and once more each time that it's reopened" {
  both = bundles.of([("cpu", 1), ("ram", 1)])
  var lists = Checklists()
  expect lists.cross_off(1) is none

  lists.start(1, both)
  expect lists.cross_off(1) == "ram"
  for _ in 0..2 { lists.reopen(both) }
  expect lists.cross_off(1) == "ram" and lists.cross_off(1) == "cpu" and lists.cross_off(1) is none

  lists.forget(1, both)
  expect lists == Checklists()
}
