// Explains why a request is waiting.

import ./bundles { Bundle }
import ./line { Line }

pub type Reason =
  | holds       // It holds resources that the waiter can't get enough of.
  | goes_first  // It's an earlier, competing request whose allowance has run out.

// A request that's in a waiter's way. `amounts` says how much it holds or wants, of just the
// resources by which it blocks the waiter.
pub data Blocker { id: Int, name: Text, reason: Reason, amounts: List<(Text, Int)> }

Blocker is Shown {
  fn text(self) -> Text {
    verb = match @reason {
      :holds => "holds"
      :goes_first => "goes first for"
    }

    "{@name} {verb} {@amounts.map(((resource, amount)) => "{amount} {resource}").join(" and ")}"
  }
}

// Returns a waiter's blockers, oldest first, or an empty list if the request isn't waiting.
pub fn of(line: Line, id: Int) -> List<Blocker> {
  position = line.waiters.find_where(waiter => waiter.id == id) else return []
  wanted = line.waiters[position].bundle
  var lacking = copy wanted
  lacking.retain((resource, amount) => not line.ledger.has_room(resource, amount))

  var found = List<Blocker>()
  for holder_id, holder in line.ledger.grants {
    amounts = overlap(holder.bundle, lacking)
    if amounts.is_empty() { continue }
    found.push(Blocker { id: holder_id, name: holder.name, reason: :holds, amounts })
  }

  for earlier in line.waiters[..position] {
    if earlier.can_be_passed() { continue }
    amounts = overlap(earlier.bundle, wanted)
    if amounts.is_empty() { continue }
    found.push(Blocker { id: earlier.id, name: earlier.name, reason: :goes_first, amounts })
  }

  found.sort_by_int(blocker => blocker.id)
  found
}

// Returns `theirs` for just the resources that `ours` names, in our order.
fn overlap(theirs: Bundle, ours: Bundle) -> List<(Text, Int)> {
  var amounts = List<(Text, Int)>()
  for resource, _ in ours {
    if theirs.get(resource) is some(amount) { amounts.push((resource, amount)) }
  }

  amounts
}
