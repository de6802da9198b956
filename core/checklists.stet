// Remembers which of a waiter's resources have been looked at, so that a wide bundle isn't gone
// through again each time that one of them comes back. It only says where to look first, so no
// answer depends on it.

import ./bundles { Bundle }
import ./index { Index }

pub type Checklists {
  left: Map<Int, List<Text>> = Map(),  // The resources that are still to be looked at, by waiter.
  crossed_off: Index<Text> = Index.new(),
}

pub fn Checklists.new() -> Checklists { Checklists {} }

pub fn Checklists.start(edit self, id: Int, bundle: Bundle) { @left[id] = bundle.keys() }

// Returns the next resource on the waiter's list, or none if it has no list or has finished it.
pub fn Checklists.cross_off(edit self, id: Int) -> Text? {
  edit left = @left.get(id) else return none
  resource = try left.pop()
  @crossed_off.add(resource, id)
  resource
}

// Puts these resources back on each list that they were crossed off, as less of them is available.
pub fn Checklists.reopen(edit self, bundle: Bundle) {
  if @left.is_empty() { return }
  for resource, _ in bundle {
    for id in @crossed_off.before(resource, Int.max_value()) {
      @crossed_off.remove(resource, id)
      @left.get_or_insert(id, []).push(resource)
    }
  }
}

pub fn Checklists.forget(edit self, id: Int, bundle: Bundle) {
  if @left.swap_remove(id) is none { return }
  for resource, _ in bundle { @crossed_off.remove(resource, id) }
}
