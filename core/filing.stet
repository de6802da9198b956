// Files the ids of waiters under each of their resources, so that a question about one resource
// never involves the waiters for another.

import ./amount_index { AmountIndex }
import ./bundles { Bundle }
import ./index { Index }
import ./waiters { Waiter }

// What's saved of a resource for a waiter whose allowance has run out. That's all of it, or just
// the amount that it wants if it lends.
pub type Saved = all | amount(Int)

// The last two fields are one table, which `saved` reads. The tree could hold it all, but a grant
// that uses up the allowances of a long line would take three times as long.
pub type Filing {
  wanting: Index<Text> = Index.new(),
  all_saved: Index<Text> = Index.new(),
  amount_saved: AmountIndex = AmountIndex(),
}
  claim every resource: Text {
    every id: Int {
      not @all_saved.has(resource, id) or @amount_saved.get(resource, id) is none
    }
  }

pub spec fn Filing.wants(self, resource: Text, id: Int) -> Bool { @wanting.has(resource, id) }

pub spec fn Filing.saved(self, resource: Text, id: Int) -> Saved? {
  if @all_saved.has(resource, id) { return :all }
  :amount(try @amount_saved.get(resource, id))
}

pub fn Filing.new() -> Filing {
  claim every resource: Text {
    every id: Int {
      not result.wants(resource, id) and result.saved(resource, id) is none
    }
  }

  Filing {}
}

// Files a waiter when it's new, and again when a pass uses the last of its allowance.
pub fn Filing.file(edit self, waiter: Waiter, is_new: Bool) {
  proved require every resource: Text { @saved(resource, waiter.id) is none }
  claim every resource: Text {
    every id: Int {
      @wants(resource, id)
        == ((old self).wants(resource, id)
          or (is_new and id == waiter.id and waiter.bundle.has(resource)))
    }
  }

  claim every resource: Text {
    every id: Int {
      @saved(resource, id)
        == if id == waiter.id { waiter.saved(resource) } else { (old self).saved(resource, id) }
    }
  }

  for resource, amount in waiter.bundle {
    invariant every r: Text {
      every id: Int {
        is_done = id == waiter.id and waiter.bundle.has(r) and not _rest.has(r)
        @wants(r, id) == ((old self).wants(r, id) or (is_new and is_done))
          and @saved(r, id) == (if is_done { waiter.saved(r) } else { (old self).saved(r, id) })
          and (not @all_saved.has(r, id) or @amount_saved.get(r, id) is none)
      }
    }

    if is_new { @wanting.add(resource, waiter.id) }
    if waiter.can_be_passed() { continue }
    if waiter.lends {
      @amount_saved.put(resource, waiter.id, amount)
    } else {
      @all_saved.add(resource, waiter.id)
    }
  }
}

pub fn Filing.unfile(edit self, waiter: Waiter) {
  proved require every resource: Text { @saved(resource, waiter.id) == waiter.saved(resource) }
  claim every resource: Text {
    every id: Int {
      @wants(resource, id)
        == ((old self).wants(resource, id)
          and not (id == waiter.id and waiter.bundle.has(resource)))
    }
  }

  claim every resource: Text {
    every id: Int {
      @saved(resource, id) == if id == waiter.id { none } else { (old self).saved(resource, id) }
    }
  }

  for resource, _ in waiter.bundle {
    invariant every r: Text {
      every id: Int {
        is_done = id == waiter.id and waiter.bundle.has(r) and not _rest.has(r)
        @wants(r, id) == ((old self).wants(r, id) and not is_done)
          and @saved(r, id) == (if is_done { none } else { (old self).saved(r, id) })
          and (not @all_saved.has(r, id) or @amount_saved.get(r, id) is none)
      }
    }

    @wanting.remove(resource, waiter.id)
    if waiter.can_be_passed() { continue }
    if waiter.lends {
      @amount_saved.remove(resource, waiter.id)
    } else {
      @all_saved.remove(resource, waiter.id)
    }
  }
}

// The most that's saved of the resource for any one waiter whose id is less than `end`.
pub fn Filing.saved_before(self, resource: Text, end: Int) -> Saved {
  claim (result is :all) == any id: Int { id < end and @saved(resource, id) is some(:all) }
  claim if result is :amount(most) {
    every id: Int {
      if id < end and @saved(resource, id) is some(:amount(amount)) { amount <= most }
    }
  }

  claim if result is :amount(most) and most != 0 {
    most > 0 and any id: Int { id < end and @saved(resource, id) == result }
  }

  if @all_saved.oldest(resource) is some(id) and id < end { return :all }
  :amount(@amount_saved.most_before(resource, end))
}

pub fn Filing.is_wanted(self, resource: Text) -> Bool {
  claim result == any id: Int { @wants(resource, id) }

  @wanting.oldest(resource) is not none
}

// Returns the ids that are less than `end` and want any of the bundle's resources, oldest first.
pub fn Filing.wanting_any_before(self, end: Int, bundle: Bundle) -> List<Int> {
  claim every later in 0..result.size {
    every earlier in 0..later { result[earlier] < result[later] }
  }

  claim every id: Int {
    result.has(id) == (id < end and any resource, _ in bundle { @wants(resource, id) })
  }

  var ids = List<Int>()
  for resource, _ in bundle {
    invariant every id: Int {
      ids.has(id) == (id < end and any r, _ in bundle { not _rest.has(r) and @wanting.has(r, id) })
    }

    ids.append(@wanting.before(resource, end))
  }

  ids.sort()
  ids.dedup()
  ids
}
