// Times requests for every one of 50,000 files.

import permits { Blocker, Permits, Pool }
import ../shared/callers { asking_for, check, files_of, holding, is_waiting }
import ../shared/timing { Report, timed, timed_release }

pub fn run(edit report: Report) {
  for lends in [false, true] {
    report.expect_under(1s, "handing over every file, lending {lends}", hand_over_every_file(lends))
  }

  (listing, releasing) = wait_for_a_holder_of_each_file()
  report.expect_under(1s, "listing a holder of each file", listing)
  report.expect_under(2s, "releasing each file in turn", releasing)
  report.expect_under(1s, "borrowing every file", pass_a_lender_of_each_file(2, 5))
  report.expect_under(1s, "passing a lender of each file", pass_a_lender_of_each_file(1, 4))
}

fn hand_over_every_file(lends: Bool) -> Duration {
  files = files_of(1)
  with Permits = Pool(files) {
    holder = holding(files)
    ticket = permits.ask(asking_for(files, lends: lends))

    time = timed_release(holder)
    grant = ticket.collect(0s)
    check(files.all(((name, _)) => grant.held(name) == 1), "the waiter has every file")
    time
  }
}

// Returns how long it took to list the holders, and for them all to release.
fn wait_for_a_holder_of_each_file() -> (Duration, Duration) {
  files = files_of(1)
  with Permits = Pool(files) {
    var holders = files.map(file => holding([file]))
    ticket = permits.ask(asking_for(files))

    var blockers = List<Blocker>()
    listing = timed(() => { blockers = ticket.blockers() })
    expected = List.filled_by(files.size, at => {
      Blocker { id: holders[at].id(), name: "someone", reason: :holds, amounts: [files[at]] }
    })

    check(blockers == expected, "each holder is listed with its file, oldest first")

    holders.reverse()  // The oldest releases first.
    releasing = timed(
      () => while holders.pop() is some(holder) {
        check(is_waiting(ticket), "the waiter isn't granted early")
        holder.release()
      }
    )

    check(ticket.wait(0s), "the last release grants the waiter")
    (listing, releasing)
  }
}

fn pass_a_lender_of_each_file(capacity: Int, allowance_left: Int) -> Duration {
  files = files_of(1)
  with Permits = Pool(files_of(capacity) + [("gpu", 1)]) {
    _gpu = holding([("gpu", 1)])
    line = files.map(file => permits.ask(asking_for([("gpu", 1), file], allowance: 5, lends: true)))

    time = timed(() => holding(files).release())
    check(line.all(ticket => ticket.allowance_left() == allowance_left), "only a pass counts")
    time
  }
}
