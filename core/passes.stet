// Counts each grant against the allowances of the waiters that it goes ahead of.

part of waiters

// Counts a grant against the allowance of each earlier waiter that competes for its bundle. The
// ledger doesn't have that grant yet.
//
// It also reopens the checklists for each resource that may now block a front that crossed it off.
// Without that, a wide bundle could be gone through in full each time that it was passed.
pub fn Waiters.count_pass(edit self, ledger: Ledger, granted: Int, bundle: Bundle) {
  proved require every id, waiter in @by_id {
    if id < granted and waiter.competes_with(ledger.resources, bundle) {
      waiter.passes < waiter.allowance
    }
  }

  claim identical(@watched, old @watched)
  claim every id: Int { @by_id.has(id) == (old @by_id).has(id) }
  claim every id, waiter in old @by_id {
    is_same_request(@by_id[id], waiter)
      and @by_id[id].passes
        == waiter.passes + Int(id < granted and waiter.competes_with(ledger.resources, bundle))
  }

  @checklists.reopen(bundle)  // Less of these will be free.
  passed = @filing.wanting_any_before(granted, bundle)
  for at, id in passed {
    invariant every i: Int { @by_id.has(i) == (old @by_id).has(i) }
    invariant every i, waiter in old @by_id {
      is_same_request(@by_id[i], waiter)
        and @by_id[i].passes
          == waiter.passes
            + Int(passed[..at].has(i) and waiter.competes_with(ledger.resources, bundle))
    }

    invariant every resource: Text {
      every i: Int {
        @filing.wants(resource, i) == (old @filing).wants(resource, i)
          and @filing.saved(resource, i) == @by_id.get(i)?.saved(resource)
      }
    }

    edit waiter = @by_id[id]
    if waiter.lends and waiter.spares_all(ledger, bundle) { continue }
    prove waiter.competes_with(ledger.resources, bundle)
    prove (old @by_id)[id].competes_with(ledger.resources, bundle)
    waiter.passes += 1
    if waiter.can_be_passed() { continue }
    @filing.file(waiter, is_new: false)
    @checklists.reopen(waiter.bundle)  // These are saved from now on.
  }
}

fn Waiter.spares_all(self, ledger: Ledger, bundle: Bundle) -> Bool {
  claim result == not @competes_with(ledger.resources, bundle)

  // A wide bundle may meet any number of narrow ones, so only the narrower is gone through.
  if bundle.size <= @bundle.size {
    bundle.all((resource, amount) => @spares(ledger, resource, amount))
  } else {
    @bundle.all(
      (resource, _) => not bundle.has(resource) or @spares(ledger, resource, bundle[resource])
    )
  }
}
