// Explains why a request is waiting.

part blocker_terms

import ./bundles { Bundle }
import ./ledger
import ./line { Line }
import ./waiters { Waiter }

pub type Reason =
  | holds       // It holds resources that the waiter can't get enough of.
  | goes_first  // It's an earlier, competing request whose allowance has run out.

// A request that's in a waiter's way. `amounts` says how much it holds or wants, of just the
// resources by which it blocks the waiter.
pub data Blocker { id: Int, name: Text, reason: Reason, amounts: List<(Text, Int)> }

Blocker is Shown {
  fn text(self) -> Text {
    verb = match @reason {
      :holds => "holds"
      :goes_first => "goes first for"
    }

    "{@name} {verb} {@amounts.map(((resource, amount)) => "{amount} {resource}").join(" and ")}"
  }
}

// Returns a waiter's blockers, oldest first, or an empty list if the request isn't waiting.
pub fn of(line: Line, id: Int) -> List<Blocker> {
  claim explains(line, id, result)

  // A waiter is always blocked by somebody.
  claim result.is_empty() == not line.is_waiting(id)

  waiter = line.waiters.by_id.get(id) else return []
  var found = holders_in_the_way(line, waiter)
  add_earlier_waiters(edit found, line, waiter)
  found.sort_by_int(blocker => blocker.id)
  proof somebody_blocks(line, id, found)
  found
}

fn holders_in_the_way(line: Line, waiter: Waiter) -> List<Blocker> {
  claim every blocker in result {
    blocker.reason == :holds and is_in_the_way(line, waiter, blocker)
  }

  claim has_all_holders(line, waiter, result) and has_no_repeats(result)

  var lacking = copy waiter.bundle
  lacking.retain((resource, amount) => not line.ledger.has_room(resource, amount))

  var found = List<Blocker>()
  for id, holder in line.ledger.grants {
    invariant has_no_repeats(found) and every blocker in found { not _rest.has(blocker.id) }
    invariant every seen, other in line.ledger.grants {
      if not _rest.has(seen) and bundles.share_a_resource(lacking, other.bundle) {
        is_listed(found, seen)
      }
    }

    amounts = shared_amounts(holder.bundle, lacking)
    if amounts.is_empty() { continue }
    found.push(Blocker { id, name: holder.name, reason: :holds, amounts })
  }

  found
}

fn add_earlier_waiters(edit found: List<Blocker>, line: Line, waiter: Waiter) {
  proved require has_no_repeats(found)
    and every holder in found { line.ledger.grants.has(holder.id) }
  claim (old found).is_prefix_of(found)
  claim every at in (old found).size..found.size { is_in_the_way(line, waiter, found[at]) }
  claim has_all_waiters(line, waiter, found) and has_no_repeats(found)

  for id, earlier in line.waiters.by_id {
    invariant has_no_repeats(found) and every blocker in found { not _rest.has(blocker.id) }

    if id >= waiter.id or earlier.can_be_passed() { continue }
    var amounts = shared_amounts(earlier.bundle, waiter.bundle)
    if earlier.lends {
      amounts.retain(
        ((resource, _)) => not earlier.spares(line.ledger, resource, waiter.bundle[resource])
      )
    }

    if amounts.is_empty() { continue }
    found.push(Blocker { id, name: earlier.name, reason: :goes_first, amounts })
  }
}

// Returns `theirs` for just the resources that `ours` names, in our order.
fn shared_amounts(theirs: Bundle, ours: Bundle) -> List<(Text, Int)> {
  claim every (resource, amount) in result { ours.has(resource) and theirs.get(resource) == amount }
  claim every resource, _ in ours {
    if theirs.has(resource) { mentions(result, resource) }
  }

  // A wide bundle may meet any number of narrow ones, so only the narrower is gone through.
  var amounts = List<(Text, Int)>()
  if ours.size <= theirs.size {
    for resource, _ in ours {
      if theirs.get(resource) is some(amount) { amounts.push((resource, amount)) }
    }
  } else {
    for resource, amount in theirs {
      invariant every r, _ in ours {
        if theirs.has(r) and not _rest.has(r) { mentions(amounts, r) }
      }

      if ours.has(resource) { amounts.push((resource, amount)) }
    }

    amounts.sort_by_int(((resource, _)) => ours.position(resource) else never)
  }

  amounts
}
