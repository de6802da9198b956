// Times long lines that all time out.

import permits { Permits, Pool, Request }
import tasks
import ../shared/callers { Order, asking_for, check, gib, holding }
import ../shared/timing { Report, timed }

pub fn run(edit report: Report) {
  report.expect_under(2s, "timeouts of 1s", time_out_together())
  for lends in [false, true] {
    time = time_out_with_different_amounts(lends)
    report.expect_under(3s, "timeouts of 1s for different amounts, lending {lends}", time)
  }
}

// Has a task wait 1 s for each request, and returns how long it was until the last was told.
fn time_out(requests: [Request]) -> Duration {
  timed(() => tasks.each_index(requests.size, at => {
    waited = timed(() => {
      _never = permits.acquire(requests[at], 1s) catch :timed_out { return }
      panic("too little is free")
    })

    check(waited >= 1s, "nobody times out early")
  }))
}

fn time_out_together() -> Duration {
  with Permits = Pool([("gpu", 1)]) {
    holder = holding([("gpu", 1)])
    time = time_out(List.filled(20_000, asking_for([("gpu", 1)])))
    holder.release()
    holding([("gpu", 1)]).release()
    time
  }
}

fn time_out_with_different_amounts(lends: Bool) -> Duration {
  with Permits = Pool([("memory", 64 * gib)]) {
    _holder = holding([("memory", 63 * gib)])
    amounts = Order.shuffled.numbers(50_000).map(step => gib + 32 * gib * step / 50_000)
    time = time_out(amounts.map(amount => asking_for([("memory", amount)], lends: lends)))
    check(Permits.available("memory") == gib, "what's free is available again")
    time
  }
}
