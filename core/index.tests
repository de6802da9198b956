const cpu: Text = "cpu"
const ram: Text = "ram"

fn example() -> Index<Text> {
  var index = Index<Text>.new()
  for id in [7, 2, 9, 4] { index.add(cpu, id) }
  index.add(ram, 1)
  index
}

test "a key's ids are read from the oldest on, however they were added" {
  index = example()
  expect index.oldest(cpu) == 2 and index.oldest(ram) == 1
  expect index.before(cpu, 9) == [2, 4, 7] and index.before(cpu, 2) == []
}

test "removing an id leaves the others, and a key goes with its last id" {
  var index = example()
  index.remove(cpu, 2)
  index.remove(cpu, 1)
  expect index.before(cpu, 99) == [4, 7, 9] and index.oldest(ram) == 1

  index.remove(ram, 1)
  expect index.by_key.keys() == [cpu]
  expect index.oldest(ram) is none and index.before(ram, 99) == []
}
