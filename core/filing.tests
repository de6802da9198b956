const cpu: Text = "cpu"

fn wanting_cpu(id: Int, amount: Int, lends: Bool) -> Waiter {
  Waiter { id, name: "someone", bundle: bundles.of([("cpu", amount)]), allowance: 1, lends }
}

test "once its allowance has run out, a lender has its amount saved, and any other waiter all" {
  var filing = Filing(), waiters = [wanting_cpu(1, 3, true), wanting_cpu(2, 1, false)]
  for waiter in waiters { filing.file(waiter, is_new: true) }
  expect filing.is_wanted(cpu) and filing.saved_before(cpu, 3) == :amount(0)

  for edit waiter in waiters {
    waiter.passes += 1
    filing.file(waiter, is_new: false)
  }

  expect filing.saved_before(cpu, 2) == :amount(3) and filing.saved_before(cpu, 3) == :all
  expect filing.wanting_any_before(3, waiters[0].bundle) == [1, 2]

  for waiter in waiters { filing.unfile(waiter) }
  expect filing == Filing()
}
