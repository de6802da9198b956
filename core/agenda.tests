test "the earliest item comes out first, and one that's added twice comes out once" {
  var agenda = Agenda()
  for (resource, start) in [("cpu", 5), ("ram", 2), ("cpu", 5)] { agenda.add(resource, start) }
  expect agenda.pop() is some((2, "ram"))
  expect agenda.pop() is some((5, "cpu"))
  expect agenda.pop() is none
}
