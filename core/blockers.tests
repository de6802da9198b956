fn described(line: Line, id: Int) -> List<Text> { of(line, id).map(blocker => "{blocker}") }

fn small_machine() -> Line {
  var machine = Line()
  machine.add_resource("cpu", 4)
  machine.add_resource("ram", 4)
  machine
}

test "a waiter is blocked by the holders of what it lacks, and not of what's plentiful" {
  var machine = small_machine()
  ann = machine.ask("ann", bundles.of([("cpu", 2), ("ram", 1)]), 0)
  _ = machine.ask("bo", bundles.of([("ram", 1)]), 0)
  cy = machine.ask("cy", bundles.of([("cpu", 3), ("ram", 2)]), 0)
  expect of(machine, cy)
    == [Blocker { id: ann, name: "ann", reason: :holds, amounts: [("cpu", 2)] }]
  expect of(machine, ann) == [] and of(machine, 99) == []
}

test "an earlier waiter blocks only once its allowance has run out" {
  var machine = small_machine()
  _ = machine.ask("ann", bundles.of([("cpu", 2)]), 0)
  large = machine.ask("large", bundles.of([("cpu", 4), ("ram", 3)]), 1)
  medium = machine.ask("medium", bundles.of([("cpu", 3), ("ram", 1)]), 0)
  expect described(machine, medium) == ["ann holds 2 cpu"]

  _ = machine.leave(medium)
  _ = machine.ask("passer", bundles.of([("cpu", 1)]), 0)
  small = machine.ask("small", bundles.of([("cpu", 1), ("ram", 1)]), 0)
  expect described(machine, small) == ["large goes first for 4 cpu and 3 ram"]
  expect described(machine, large) == ["ann holds 2 cpu", "passer holds 1 cpu"]
}

test "a blocker's amounts are in the waiter's order, whichever of them wants more resources" {
  var machine = small_machine()
  for resource in ["disk", "gpu"] { machine.add_resource(resource, 4) }
  their_gpus = each(0, 1)
  theirs = bundles.of([("ram", 3), ("gpu", their_gpus), ("cpu", 4)])
  _ = [machine.ask("ann", theirs, 0), machine.ask("bo", theirs, 0)]
  cy = machine.ask("cy", bundles.of([("cpu", 1), ("disk", 1), ("ram", 2)]), 0)
  expect described(machine, cy)
    == ["ann holds 4 cpu and 3 ram", "bo goes first for 4 cpu and 3 ram"]
}
