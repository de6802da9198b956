// The terms in which the claims about blockers are written.

part of blockers

// Whether the request with this id, which holds or wants `theirs`, blocks the waiter by this
// resource.
spec fn blocks_by(line: Line, waiter: Waiter, id: Int, theirs: Bundle, resource: Str) -> Bool {
  theirs.has(resource)
    and waiter.bundle.get(resource) is some(amount)
    and if line.waiters.by_id.get(id) is some(other) {
      other.competes_for(line.ledger.resources, resource, amount)
    } else {
      line.ledger.held(resource) + amount > line.ledger.capacity(resource)
    }
}

spec fn goes_first(other: Waiter, waiter: Waiter) -> Bool {
  other.id < waiter.id and other.passes >= other.allowance
}

spec fn mentions(amounts: [(Text, Int)], resource: Str) -> Bool {
  any (named, _) in amounts { named == resource }
}

// The blocker gives its amounts in `theirs`, of just the resources by which it blocks the waiter.
spec fn has_true_amounts(line: Line, waiter: Waiter, blocker: Blocker, theirs: Bundle) -> Bool {
  blocker.amounts.size > 0
    and every (resource, amount) in blocker.amounts {
      blocks_by(line, waiter, blocker.id, theirs, resource) and theirs.get(resource) == amount
    }
    and every resource, _ in theirs {
      if blocks_by(line, waiter, blocker.id, theirs, resource) {
        mentions(blocker.amounts, resource)
      }
    }
}

spec fn is_in_the_way(line: Line, waiter: Waiter, blocker: Blocker) -> Bool {
  match blocker.reason {
    :holds => line.ledger.grants.get(blocker.id) is some(holder)
      and holder.name == blocker.name
      and has_true_amounts(line, waiter, blocker, holder.bundle)
    :goes_first => any _, other in line.waiters.by_id {
      other.id == blocker.id
        and other.name == blocker.name
        and goes_first(other, waiter)
        and has_true_amounts(line, waiter, blocker, other.bundle)
    }
  }
}

spec fn is_listed(blockers: [Blocker], id: Int) -> Bool {
  any blocker in blockers { blocker.id == id }
}

spec fn has_all_holders(line: Line, waiter: Waiter, blockers: [Blocker]) -> Bool {
  every id, holder in line.ledger.grants {
    every resource, _ in waiter.bundle {
      if blocks_by(line, waiter, id, holder.bundle, resource) { is_listed(blockers, id) }
    }
  }
}

spec fn has_all_waiters(line: Line, waiter: Waiter, blockers: [Blocker]) -> Bool {
  every _, other in line.waiters.by_id {
    if goes_first(other, waiter) and other.competes_with(line.ledger.resources, waiter.bundle) {
      is_listed(blockers, other.id)
    }
  }
}

spec fn has_no_repeats(blockers: [Blocker]) -> Bool {
  every later in 0..blockers.size {
    every earlier in 0..later { blockers[earlier].id != blockers[later].id }
  }
}

spec fn is_oldest_first(blockers: [Blocker]) -> Bool {
  every later in 0..blockers.size {
    every earlier in 0..later { blockers[earlier].id < blockers[later].id }
  }
}

// If the request is waiting, these are all who are in its way, and nobody else.
pub spec fn explains(line: Line, id: Int, blockers: [Blocker]) -> Bool {
  every _, waiter in line.waiters.by_id {
    if waiter.id == id {
      is_oldest_first(blockers)
        and has_all_holders(line, waiter, blockers)
        and has_all_waiters(line, waiter, blockers)
        and every blocker in blockers { is_in_the_way(line, waiter, blocker) }
    }
  }
}

// A waiter wants no more than the capacity, so what it lacks is held by somebody.
proof fn somebody_blocks(line: Line, id: Int, blockers: [Blocker]) {
  require line.is_waiting(id)
  require has_all_holders(line, line.waiters.by_id[id], blockers)
  require has_all_waiters(line, line.waiters.by_id[id], blockers)
  claim blockers.size > 0

  waiter = line.waiters.by_id[id]
  prove every resource, amount in waiter.bundle {
    if line.ledger.held(resource) + amount > line.ledger.capacity(resource) { blockers.size > 0 }
  } by {
    ledger.has_a_holder(line.ledger, resource)
  }
}
