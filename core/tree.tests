fn Tree.depth(self) -> Int {
  halves = @halves else return 0
  1 + max(halves.older.depth(), halves.newer.depth())
}

// Each change puts an id's amount, or removes the id if it has none.
test "a tree answers as a search of all its ids would" (
  changes: List<(u8, u8?)>,
  edge: u8,
  limit: u8,
) {
  var tree = Tree(300, 1), amounts = Map.of_pairs([(300, 1)])
  for (id, change) in changes {
    if change is some(amount) {
      tree = tree.with_id(id, Int(amount) + 1)
      amounts[id] = Int(amount) + 1
    } else if not tree.has_only(id) {
      tree = tree.without_id(id)
      _ = amounts.swap_remove(id)
    }

    fitting = amounts.filter((other, amount) => other >= edge and amount <= limit)
    expect tree.find(edge, limit) == fitting.keys().min()
    expect tree.most_before(edge)
      == (amounts.filter((other, _) => other < edge).values().max() else 0)
  }
}

test "a tree of ids in a row is as shallow as can be, in whatever order they came" {
  step = each(1, 1023, 389)
  var tree = Tree(0, 1)
  for at in 1..1024 { tree = tree.with_id(at * step % 1024, 1) }
  expect tree.depth() == 10
}

test "no ids make a path longer than they have bits" (ids: List<Int>) {
  var tree = Tree(0, 1)
  for id in ids + List.filled_by(63, bit => 1 << bit) { tree = tree.with_id(id, 1) }
  expect tree.depth() <= 64
}
