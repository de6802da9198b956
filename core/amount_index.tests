test "each resource's ids are searched alone, and a resource goes with its last id" {
  var index = AmountIndex()
  for (id, amount) in [(7, 2), (2, 9), (4, 5)] { index.put("cpu", id, amount) }
  index.put("ram", 1, 1)
  expect index.find("cpu", 0, 5) == 4 and index.find("cpu", 5, 5) == 7
  expect index.find("cpu", 0, 1) is none and index.find("disk", 0, 9) is none
  expect index.most_before("cpu", 2) == 0 and index.most_before("cpu", 9) == 9

  index.remove("cpu", 2)
  index.remove("ram", 2)
  expect index.most_before("cpu", 9) == 5 and index.most_before("ram", 9) == 1

  index.remove("ram", 1)
  expect index.by_resource.keys() == ["cpu"] and index.most_before("ram", 9) == 0
}
