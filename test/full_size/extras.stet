// Times holders that take more 50,000 times.

import permits { Permits, Pool }
import ../shared/callers { asking_for, check, files_of, holding, line_up }
import ../shared/timing { Report, timed }

pub fn run(edit report: Report) {
  report.expect_under(2s, "taking many resources one by one", take_many_resources())
  report.expect_under(2s, "taking more ahead of a line", take_more_ahead_of_line())
}

// Each extra is a new resource, so a call that went through the grant would get slower and slower.
fn take_many_resources() -> Duration {
  files = files_of(1)
  with Permits = Pool(files) {
    time = timed(() => {
      grant = holding([])
      for file in files { grant.take_more([file]) }
      check(files.all(((name, _)) => grant.held(name) == 1), "the grant has every file")
      grant.release()
    })

    check(files.all(((name, _)) => Permits.available(name) == 1), "every file is back")
    time
  }
}

// The first 100 extras pass the whole line, and the rest are refused.
fn take_more_ahead_of_line() -> Duration {
  with Permits = Pool([("gpu", 1), ("memory", 1000)]) {
    grant = holding([("gpu", 1)])
    line = line_up(50_000, asking_for([("gpu", 1), ("memory", 1)], allowance: 100))

    time = timed(
      () => for _ in 0..50_000 {
        grant.take_more([("memory", 1)]) catch :timed_out {}
      }
    )

    check(grant.held("memory") == 100, "the holder takes more as often as the line allows")
    check(line.all(ticket => ticket.allowance_left() == 0), "each extra passed everyone")
    time
  }
}
