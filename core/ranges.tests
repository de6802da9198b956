expect around(0) == [0] and around(13) == [0, 13, 12, 8]
expect above(12)[..4] == [13, 14, 16, 32]
expect around(Int.max_value()).size == 64 and above(0).size == 63 and above(Int.max_value()) == []

fn is_found(amount: Count, limit: Count) -> Bool {
  around(amount).any(start => above(limit).has(start))
}

test "an amount is in the ranges above a limit just if it's more" (amount: Count, limit: Count) {
  expect is_found(amount, limit) == (amount > limit)
}

test "an amount that's close to the limit is on the right side of it" {
  base = each(0, (1 << 32) - 8, Int.max_value() - 16)
  for amount in base..=base + 16 {
    for limit in base..=base + 16 { expect is_found(amount, limit) == (amount > limit) }
  }
}
