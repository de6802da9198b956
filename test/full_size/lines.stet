// Times serving a long line, leaving one, and working beside one.

import permits { Permits, Pool }
import random
import ../shared/callers { asking_for, check, holding, line_up }
import ../shared/timing { Report, timed, timed_release }

pub fn run(edit report: Report) {
  for allowance in [0, 5, 1_000_000] {
    time = serve_batch(allowance, half_lend: false)
    report.expect_under(2s, "a batch with allowance {allowance}", time)
  }

  for allowance in [0, 5] {
    time = serve_batch(allowance, half_lend: true)
    report.expect_under(2s, "a batch that half lends, with allowance {allowance}", time)
  }

  report.expect_under(2s, "leaving in a shuffled order", drop_all_but_one())
  report.expect_under(2s, "one release for different bundles", serve_different_bundles_at_once())
  for allowance in [0, 5] {
    time = hand_over_beside_line(allowance)
    report.expect_under(500ms, "handovers beside a line with allowance {allowance}", time)
  }
}

fn serve_batch(allowance: Size, half_lend: Bool) -> Duration {
  with Permits = Pool([("cpu", 8), ("memory", 100)]) {
    jobs =
      [false, half_lend].map(lends => asking_for([("cpu", 1), ("memory", 2)], allowance, lends))
    time = timed(() => {
      line = List.filled_by(50_000, at => permits.ask(jobs[at % 2]))
      for ticket in take line { ticket.collect(0s).release() }
    })

    check(Permits.usage("cpu")?.held == 0 and Permits.usage("memory")?.held == 0, "nothing is held")
    check(Permits.available("cpu") == 8 and Permits.available("memory") == 100, "all is available")
    time
  }
}

fn drop_all_but_one() -> Duration {
  with Permits = Pool([("gpu", 1)]) {
    holder = holding([("gpu", 1)])
    var line = line_up(50_000, asking_for([("gpu", 1)])), rng = random.new(1)
    kept = line.remove(24_999)
    rng.shuffle(edit line)

    time = timed(() => line.clear())
    holder.release()
    check(kept.wait(0s), "the one that's left is granted")
    time
  }
}

// Each job waits behind one that can't be passed, and no two want the same memory.
fn serve_different_bundles_at_once() -> Duration {
  with Permits = Pool([("cpu", 50_000), ("memory", 1 << 40)]) {
    holder = holding([("cpu", 50_000)])
    line = List.filled_by(50_000, at => {
      job = asking_for([("cpu", 1), ("memory", at)], allowance: 5)
      permits.ask(if at % 2 == 0 { asking_for([("cpu", 1)]) } else { job })
    })

    time = timed_release(holder)
    check(line.all(ticket => ticket.wait(0s)), "everyone is granted")
    time
  }
}

fn hand_over_beside_line(allowance: Size) -> Duration {
  with Permits = Pool([("gpu", 1), ("disk", 1)]) {
    _gpu = holding([("gpu", 1)])
    line = line_up(20_000, asking_for([("gpu", 1)], allowance))

    time = timed(() => {
      var disk = holding([("disk", 1)])
      for _ in 0..20_000 {
        ticket = permits.ask(asking_for([("disk", 1)]))
        disk.release()
        disk = ticket.collect(0s)
      }
    })

    check(line.all(ticket => not ticket.wait(0s)), "the gpu's line is still waiting")
    time
  }
}
