// Keeps an amount for each of some ids, in a binary tree where each part knows its least and its
// greatest amount. So a question about the amounts before or after an id follows a path or two,
// however many different amounts there are.
//
// Ids are split at the highest bit in which they differ, so a path has at most 64 forks, and the
// tree never has to be rebalanced.

import ./bundles { Amount, Count }

// A tree is never empty. One with no halves has a single id.
pub type Tree { oldest: Int, newest: Int, least: Amount, most: Amount, halves: Box<Halves>? = none }
  claim if @halves is some(halves) {
    halves.older.newest < halves.newer.oldest
      and @oldest == halves.older.oldest
      and @newest == halves.newer.newest
      and @least == min(halves.older.least, halves.newer.least)
      and @most == max(halves.older.most, halves.newer.most)
  } else {
    @oldest == @newest and @least == @most
  }

  claim @oldest <= @newest
  claim every id: Int {
    if @get(id) is some(amount) { @oldest <= id <= @newest and @least <= amount <= @most }
  }

  claim any id in @oldest..=@newest { @get(id) == @most }

data Halves { older: Tree, newer: Tree }

pub spec fn Tree.get(self, id: Int) -> Int? {
  halves = @halves else return if id == @oldest { @least } else { none }
  if id <= halves.older.newest { halves.older.get(id) } else { halves.newer.get(id) }
}

pub fn Tree.new(id: Int, amount: Amount) -> Tree {
  claim every i: Int {
    result.get(i) == if i == id { amount } else { none }
  }

  Tree { oldest: id, newest: id, least: amount, most: amount }
}

fn join(take halves: Box<Halves>) -> Tree {
  proved require halves.older.newest < halves.newer.oldest
  claim every id: Int {
    result.get(id) == ((old halves).older.get(id) else (old halves).newer.get(id))
  }

  Tree {
    oldest: halves.older.oldest,
    newest: halves.newer.newest,
    least: min(halves.older.least, halves.newer.least),
    most: max(halves.older.most, halves.newer.most),
    halves,
  }
}

// Whether the id agrees with `near` in more of its high bits than it does with `far`.
fn is_closer(id: Int, near: Int, far: Int) -> Bool {
  u64.wrap(id ^ near).leading_zeros() > u64.wrap(id ^ far).leading_zeros()
}

pub fn Tree.with_id(take self, id: Int, amount: Amount) -> Tree {
  claim every i: Int {
    result.get(i) == if i == id { amount } else { (old self).get(i) }
  }

  claim result.oldest == min((old self).oldest, id) and result.newest == max((old self).newest, id)

  if id < @oldest and (@halves is none or is_closer(@oldest, @newest, id)) {
    return join(Box.of(Halves { older: Tree(id, amount), newer: self }))
  }

  if id > @newest and (@halves is none or is_closer(@newest, @oldest, id)) {
    return join(Box.of(Halves { older: self, newer: Tree(id, amount) }))
  }

  var halves = take @halves else return Tree(id, amount)
  if id <= halves.older.newest
      or (id < halves.newer.oldest and is_closer(id, halves.older.newest, halves.newer.oldest)) {
    halves.older = halves.older.with_id(id, amount)
  } else {
    halves.newer = halves.newer.with_id(id, amount)
  }

  join(halves)
}

pub fn Tree.has_only(self, id: Int) -> Bool {
  claim every other: Int {
    if result and other != id { @get(other) is none }
  }

  @oldest == id and @newest == id
}

pub fn Tree.without_id(take self, id: Int) -> Tree {
  proved require not @has_only(id)
  claim every i: Int {
    result.get(i) == if i == id { none } else { (old self).get(i) }
  }

  claim result.oldest >= (old self).oldest and result.newest <= (old self).newest

  if @halves is none { return self }
  var halves = take @halves else never
  if halves.older.has_only(id) { return take halves.newer }
  if halves.newer.has_only(id) { return take halves.older }
  if id <= halves.older.newest {
    halves.older = halves.older.without_id(id)
  } else {
    halves.newer = halves.newer.without_id(id)
  }

  join(halves)
}

// Returns the oldest id from `start` on whose amount is at most `limit`.
pub fn Tree.find(self, start: Int, limit: Int) -> Int? {
  claim if result is some(id) { id >= start and @get(id) is some(amount) and amount <= limit }
  claim every other: Int {
    if other >= start and @get(other) is some(amount) and amount <= limit {
      result is some(id) and id <= other
    }
  }

  if @newest < start or @least > limit { return none }
  halves = @halves else return @oldest
  halves.older.find(start, limit) else halves.newer.find(start, limit)
}

// Returns the greatest amount of the ids that are less than `end`, or 0 if there are none.
pub fn Tree.most_before(self, end: Int) -> Count {
  claim every id: Int {
    if id < end and @get(id) is some(amount) { amount <= result }
  }

  claim result == 0 or any id: Int { id < end and @get(id) == result }

  if @newest < end { return @most }
  halves = @halves else return 0
  if end <= @oldest { return 0 }
  max(halves.older.most_before(end), halves.newer.most_before(end))
}
