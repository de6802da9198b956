test "each resource's ids are searched alone, and a resource goes with its last id" {
  var amounts = Amounts()
  for (id, amount) in [(7, 2), (2, 9), (4, 5)] { amounts.put("cpu", id, amount) }
  amounts.put("ram", 1, 1)
  expect amounts.find("cpu", 0, 5) == 4 and amounts.find("cpu", 5, 5) == 7
  expect amounts.find("cpu", 0, 1) is none and amounts.find("disk", 0, 9) is none
  expect amounts.most_before("cpu", 2) == 0 and amounts.most_before("cpu", 9) == 9

  amounts.remove("cpu", 2)
  amounts.remove("ram", 2)
  expect amounts.most_before("cpu", 9) == 5 and amounts.most_before("ram", 9) == 1

  amounts.remove("ram", 1)
  expect amounts.by_resource.keys() == ["cpu"] and amounts.most_before("ram", 9) == 0
}
