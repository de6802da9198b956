// Times requests that are behind a long line of lenders, or ahead of one.

import permits { Permits, Pool, Ticket }
import ../shared/callers { asking_for, check, holding }
import ../shared/timing { Report, timed, timed_release }

pub fn run(edit report: Report) {
  report.expect_under(2s, "waiting behind a crowd of lenders", hold_up_behind_lenders(false))
  report.expect_under(2s, "waiting behind different lenders", hold_up_behind_lenders(true))
  report.expect_under(2s, "one release ahead of different lenders", serve_ahead_of_lenders())
}

fn lender_of(memory: Int) -> Ticket {
  permits.ask(asking_for([("gpu", 1), ("memory", memory)], lends: true))
}

fn borrower_of(memory: Int) -> Ticket { permits.ask(asking_for([("memory", memory)])) }

// Only the last lender holds anyone up, so a search from the front would go through them all.
fn hold_up_behind_lenders(amounts_differ: Bool) -> Duration {
  with Permits = Pool([("gpu", 1), ("memory", 100_000)]) {
    _gpu = holding([("gpu", 1)])
    timed(() => {
      var line = List.filled_by(50_000, at => lender_of(if amounts_differ { 1 + at } else { 1 }))
      _last = lender_of(100_000)
      for _ in 0..50_000 {
        check(not borrower_of(1).wait(0s), "the last lender goes first")
      }

      // The line is quick to leave too, though the borrower is waiting behind each member.
      _borrower = borrower_of(1)
      line.clear()
    })
  }
}

// Each job leaves too little for the lenders, so a search by amount would go through them all, only
// to find that they came later.
fn serve_ahead_of_lenders() -> Duration {
  with Permits = Pool([("gpu", 1), ("memory", 1 << 40)]) {
    _gpu = holding([("gpu", 1)])
    holder = holding([("memory", 1 << 40)])
    _first = lender_of(1)
    jobs = List.filled_by(25_000, at => borrower_of(100_000 + at))
    _lenders = List.filled_by(25_000, at => lender_of((1 << 40) - at))

    time = timed_release(holder)
    check(jobs.all(ticket => ticket.wait(0s)), "every job is granted")
    time
  }
}
