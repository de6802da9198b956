// Files the ids of requests under resources, each with an amount, so that those under one resource
// can be searched by age and by amount at once.

import ./bundles { Amount, Count }
import ./tree { Tree }

pub type AmountIndex { by_resource: Map<Text, Tree> = Map() }

pub spec fn AmountIndex.get(self, resource: Str, id: Int) -> Int? {
  if @by_resource.get(resource) is some(tree) { tree.get(id) } else { none }
}

pub fn AmountIndex.new() -> AmountIndex {
  claim every resource: Text {
    every id: Int { result.get(resource, id) is none }
  }

  AmountIndex {}
}

pub fn AmountIndex.put(edit self, resource: Str, id: Int, amount: Amount) {
  claim every r: Text {
    every i: Int {
      @get(r, i) == if r == resource and i == id { amount } else { (old self).get(r, i) }
    }
  }

  if edit @by_resource.get(resource) is some(tree) {
    tree = tree.with_id(id, amount)
  } else {
    @by_resource[resource] = Tree(id, amount)
  }
}

pub fn AmountIndex.remove(edit self, resource: Str, id: Int) {
  claim every r: Text {
    every i: Int {
      @get(r, i) == if r == resource and i == id { none } else { (old self).get(r, i) }
    }
  }

  edit tree = @by_resource.get(resource) else return
  if tree.has_only(id) {
    _ = @by_resource.swap_remove(resource)
  } else {
    tree = tree.without_id(id)
  }
}

// Returns the oldest id from `start` on whose amount is at most `limit`.
pub fn AmountIndex.find(self, resource: Str, start: Int, limit: Int) -> Int? {
  claim if result is some(id) {
    id >= start and @get(resource, id) is some(amount) and amount <= limit
  }

  claim every other: Int {
    if other >= start and @get(resource, other) is some(amount) and amount <= limit {
      result is some(id) and id <= other
    }
  }

  tree = try @by_resource.get(resource)
  tree.find(start, limit)
}

// Returns the greatest amount of the ids that are less than `end`, or 0 if there are none.
pub fn AmountIndex.most_before(self, resource: Str, end: Int) -> Count {
  claim every id: Int {
    if id < end and @get(resource, id) is some(amount) { amount <= result }
  }

  claim result == 0 or any id: Int { id < end and @get(resource, id) == result }

  tree = @by_resource.get(resource) else return 0
  tree.most_before(end)
}
