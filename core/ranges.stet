// Divides amounts into nested ranges, as a Fenwick tree does. An amount is in at most 64 of them,
// and at most 63 make up all that's above a limit. So if each id is filed under the ranges around
// its amount, a few lookups find those above any limit, however many different amounts there are.
//
// A range is named by its start, and is as long as the start's lowest set bit. Range 12 runs from
// 12 to 15, and range 13 has only 13.

import ./bundles { Count }

// The range that has every amount.
pub const whole: Count = 0

pub spec fn contains(start: Int, amount: Int) -> Bool {
  start == whole or (0 < start <= amount and amount <= last_in(start))
}

fn last_in(start: Count) -> Int { start | (start - 1) }

// Returns the ranges that contain the amount.
pub fn around(amount: Count) -> List<Int> {
  claim every start: Int { result.has(start) == contains(start, amount) }

  var starts: List<Int> = [whole], next = amount
  while next > 0 {
    invariant next == 0 or contains(next, amount)
    invariant every start: Int {
      starts.has(start) == (start == whole or (start > next and contains(start, amount)))
    }

    starts.push(next)
    next &= next - 1
  }

  starts
}

// Returns ranges that together have just the amounts that are more than the limit.
pub fn above(limit: Count) -> List<Int> {
  claim every amount: Count {
    (amount > limit) == any start in result { contains(start, amount) }
  }

  var starts = List<Int>(), covered: Int = limit
  while covered < Int.max_value() {
    invariant covered >= limit
    invariant every amount: Count {
      (limit < amount <= covered) == any start in starts { contains(start, amount) }
    }

    starts.push(covered + 1)
    covered = last_in(covered + 1)
  }

  starts
}
