// Bundles: how much of each resource somebody wants or holds.

import ./problems { Problem }

pub type Count = Int where it >= 0
pub type Amount = Int where it >= 1

// It has no zeros, so a bundle names exactly the resources that it competes for.
pub type Bundle = Map<Text, Amount>

// A bundle in a form that can be a key.
pub type Listing = List<(Text, Int)>

// Makes a bundle from a caller's list, in which a resource may appear any number of times.
pub fn of(amounts: [(Text, Int)]) -> Bundle fails Problem {
  claim fails == not is_well_formed(amounts)
  claim if succeeds { adds_up_to(amounts, result) }

  var bundle = Bundle()
  for at, (resource, amount) in amounts {
    invariant adds_up_to(amounts[..at], bundle)

    if amount < 0 { fail Problem.negative_amount(resource) }
    if amount == 0 { continue }
    total = amount.checked_add(amount_of(bundle, resource)) else fail Problem.too_large(resource)
    bundle[resource] = total
  }

  bundle
}

pub spec fn total_of(amounts: [(Text, Int)], resource: Str) -> Int {
  amounts.sum(((named, amount)) => if named == resource { amount } else { 0 })
}

// No amount is negative, and each resource's total fits in an Int.
pub spec fn is_well_formed(amounts: [(Text, Int)]) -> Bool {
  every (resource, amount) in amounts {
    amount >= 0 and total_of(amounts, resource) <= Int.max_value()
  }
}

// The bundle has exactly as much of each resource as the list does.
pub spec fn adds_up_to(amounts: [(Text, Int)], bundle: Bundle) -> Bool {
  every resource: Text { amount_of(bundle, resource) == total_of(amounts, resource) }
}

pub fn amount_of(bundle: Bundle, resource: Str) -> Count {
  claim result == if bundle.has(resource) { bundle[resource] } else { 0 }

  bundle.get(resource) else 0
}

// Equal bundles have equal listings, in whatever order their callers wrote them.
pub fn listing(bundle: Bundle) -> Listing {
  claim every (resource, amount) in result { bundle.get(resource) == amount }
  claim every resource, amount in bundle { result.has((resource, amount)) }

  var amounts = Listing()
  for resource, amount in bundle { amounts.push((resource, amount)) }
  amounts.sort()
  amounts
}

pub proof fn same_listing_means_same_amounts(a: Bundle, b: Bundle) {
  require listing(a) == listing(b)
  claim every resource: Text { a.get(resource) == b.get(resource) }
}

pub spec fn share_a_resource(a: Bundle, b: Bundle) -> Bool {
  any resource, _ in a { b.has(resource) }
}

pub fn add(edit bundle: Bundle, extra: Bundle) {
  proved require every resource, amount in extra {
    amount_of(bundle, resource) + amount <= Int.max_value()
  }

  claim every resource: Text {
    amount_of(bundle, resource) == amount_of(old bundle, resource) + amount_of(extra, resource)
  }

  for resource, amount in extra { bundle[resource] = amount_of(bundle, resource) + amount }
}

pub fn subtract(edit bundle: Bundle, part: Bundle) {
  proved require every resource, amount in part { amount <= amount_of(bundle, resource) }
  claim every resource: Text {
    amount_of(bundle, resource) == amount_of(old bundle, resource) - amount_of(part, resource)
  }

  for resource, amount in part {
    left = amount_of(bundle, resource) - amount
    if left == 0 { _ = bundle.swap_remove(resource) } else { bundle[resource] = left }
  }
}
