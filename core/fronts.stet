// Finds the waiters that may no longer have to wait.
//
// Those who want the same bundle are a crowd, and its oldest member is its front. Whatever blocks
// the front blocks the rest too, so a search for someone to grant only looks at fronts.
//
// Each front watches one resource that blocks it, since it can't be granted until that one stops.
// So a search only meets the fronts that watch its resource, and of those just the ones that fit.

part of waiters

// Returns the next front from `start` on that watches the resource, and wants no more of it than is
// available at `start`. No more than that is available further back.
pub fn Waiters.next_that_fits(self, ledger: Ledger, resource: Text, start: Int) -> Int? {
  claim if result is some(id) { id >= start and @watched.get(id) == resource }

  // It skips nobody who could be granted.
  claim every id, watched in @watched {
    if id >= start and watched == resource and not @waits_for(ledger, id, resource) {
      result is some(next) and next <= id
    }
  }

  @fronts.find(resource, start, @available(ledger, resource, start))
}

// Has a front watch a resource that blocks it now, and returns false if there's none.
pub fn Waiters.watch_again(edit self, ledger: Ledger, id: Int) -> Bool {
  proved require @watched.has(id)
  claim identical(@by_id, old @by_id)
  claim result == (old self).is_blocked(ledger, id, @by_id[id].bundle)
  claim every other, resource in @watched {
    if result and other == id {
      @waits_for(ledger, id, resource)
    } else {
      (old @watched).get(other) == resource
    }
  }

  resource = @next_obstacle(ledger, id) else return false
  @fronts.remove(@watched[id], id)
  watch(edit @watched, edit @fronts, @by_id[id].bundle, id, resource)
  true
}

// Answers as `obstacle` does, but only goes through the whole bundle if the checklist has nothing.
fn Waiters.next_obstacle(edit self, ledger: Ledger, id: Int) -> Text? {
  proved require @by_id.has(id)
  claim identical(self, Waiters { ..old self, checklists: @checklists })
  claim (result is not none) == @is_blocked(ledger, id, @by_id[id].bundle)
  claim if result is some(resource) { @waits_for(ledger, id, resource) }

  while @checklists.cross_off(id) is some(resource) {
    if amount_of(@by_id[id].bundle, resource) > @available(ledger, resource, id) { return resource }
  }

  // An empty checklist doesn't show that nothing blocks the front. It may never have had a list,
  // and a shrink can take away a resource that was crossed off without reopening it.
  resource = try @obstacle(ledger, id, @by_id[id].bundle)
  @checklists.start(id, @by_id[id].bundle)
  resource
}

fn watch(
  edit watched: Map<Int, Text>,
  edit fronts: AmountIndex,
  bundle: Bundle,
  id: Int,
  resource: Str,
) {
  proved require bundle.has(resource)

  watched[id] = resource
  fronts.put(resource, id, bundle[resource])
}

// Whatever blocks a crowd's front blocks the rest of it too.
pub proof fn crowds_wait_with_their_fronts(waiters: Waiters, ledger: Ledger, end: Int) {
  require every id, resource in waiters.watched {
    id >= end or waiters.waits_for(ledger, id, resource)
  }

  claim every id, waiter in waiters.by_id {
    id >= end or waiters.is_blocked(ledger, id, waiter.bundle)
  } by {
    if waiters.crowds.oldest(listing(waiter.bundle)) is some(front) {
      bundles.same_listing_means_same_amounts(waiter.bundle, waiters.by_id[front].bundle)
      prove waiters.watched.has(front)
    }
  }
}
