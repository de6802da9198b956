// Times shrinks that refuse half of a long line.

import permits { Permits, Pool, Ticket }
import ../shared/callers { Order, asking_for, check, gib, holding, is_waiting, line_up }
import ../shared/timing { Report, timed }

pub fn run(edit report: Report) {
  report.expect_under(1s, "a shrink ahead of a line", shrink_ahead_of_different_amounts())
  report.expect_under(1s, "a shrink under lenders", shrink_under_lenders())
}

fn is_refused(ticket: Ticket, resource: Str) -> Bool {
  _ = ticket.wait(0s) catch :too_large(named) { return named == resource }
  false
}

fn shrink_ahead_of_different_amounts() -> Duration {
  with Permits = Pool([("gpu", 1), ("memory", 64 * gib)]) {
    _holder = holding([("gpu", 1), ("memory", 64 * gib)])
    first = line_up(25_000, asking_for([("gpu", 1), ("memory", gib)]))
    rest = List.filled_by(25_000, at => permits.ask(asking_for([("memory", gib + at)])))

    time = timed(() => Permits.set_capacity("gpu", 0))
    check(first.all(ticket => is_refused(ticket, "gpu")), "those who want the gpu are refused")
    check(rest.all(is_waiting), "the rest are still waiting")
    time
  }
}

fn shrink_under_lenders() -> Duration {
  with Permits = Pool([("memory", 50_000)]) {
    _holder = holding([("memory", 50_000)])
    amounts = Order.shuffled.numbers(50_000)
    line = amounts.map(amount => permits.ask(asking_for([("memory", amount)], lends: true)))

    time = timed(() => Permits.set_capacity("memory", 25_000))
    for at, ticket in line {
      is_right = if amounts[at] > 25_000 {
        is_refused(ticket, "memory")
      } else {
        is_waiting(ticket)
      }

      check(is_right, "just those who want too much are refused")
    }

    time
  }
}
