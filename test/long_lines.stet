// Times calls for cpu in a pool where a long line is waiting for other things, and in one where
// nobody is.

import permits { Grant, Permits, Pool, Request, Ticket }
import ./shared/callers { asking_for, line_up }
import ./shared/timing { Report, best_time, timed }

const line_size = 10_000
const count = 5000

// A call that looked through the whole line each time would be over a hundred times slower.
const most_slowdown = 20

// Each of these is done `count` times, or to that many waiters at once.
type Job =
  | acquire
  | acquire_after_timeout
  | release
  | give_back
  | refused_try
  | take_more
  | refused_extra
  | grant_waiters
  | hand_over
  | give_back_to_waiter
  | pass_waiter
  | join_and_leave
  | leave_for_next
  | ask_available

// What those in the other line want.
type Others = one_bundle | different_amounts | different_resources | lending_different_amounts

fn request(resource: Str, amount: Int, allowance: Size = 5, lends: Bool = false) -> Request {
  asking_for([(resource, amount)], allowance, lends)
}

fn time_job(job: Job) -> Duration {
  match job {
    :acquire => {
      var tickets = List<Ticket>()
      timed(() => { tickets = line_up(count, request("cpu", 1)) })
    }
    :acquire_after_timeout => {
      _grant = permits.acquire(request("cpu", 1), 0s)
      _ = permits.ask(request("cpu", count)).wait(0s)
      var tickets = List<Ticket>()
      timed(() => { tickets = line_up(count - 1, request("cpu", 1)) })
    }
    :release => {
      var grants = List.filled_by(count, _ => permits.acquire(request("cpu", 1), 0s))
      timed(() => grants.clear())
    }
    :give_back => {
      grant = permits.acquire(request("cpu", count), 0s)
      timed(() => for _ in 0..count { grant.give_back([("cpu", 1)]) })
    }
    :refused_try => {
      _grant = permits.acquire(request("cpu", count), 0s)
      timed(
        () => for _ in 0..count {
          _never = permits.acquire(request("cpu", 1), 0s) catch :timed_out { continue }
        }
      )
    }
    :take_more => {
      grant = permits.acquire(request("cpu", 1), 0s)
      _large = permits.ask(request("cpu", count, allowance: count))
      timed(() => for _ in 1..count { grant.take_more([("cpu", 1)]) })
    }
    :refused_extra => {
      grant = permits.acquire(request("cpu", 1), 0s)
      _large = permits.ask(request("cpu", count, allowance: 0))
      timed(
        () => for _ in 0..count {
          grant.take_more([("cpu", 1)]) catch :timed_out {}
        }
      )
    }
    :grant_waiters => {
      grant = permits.acquire(request("cpu", count), 0s)
      _line = line_up(count, request("cpu", 1))
      timed(() => grant.give_back([("cpu", count)]))
    }
    :hand_over => timed(
      () => for _ in 0..count {
        grant = permits.acquire(request("cpu", count), 0s)
        ticket = permits.ask(request("cpu", count))
        grant.release()
        ticket.collect(0s).release()
      }
    )
    :give_back_to_waiter => {
      grant = permits.acquire(request("cpu", count), 0s)
      var grants = List<Grant>()
      timed(
        () => for _ in 0..count {
          ticket = permits.ask(request("cpu", 1))
          grant.give_back([("cpu", 1)])
          grants.push(ticket.collect(0s))
        }
      )
    }
    :pass_waiter => {
      _grant = permits.acquire(request("cpu", 1), 0s)
      _large = permits.ask(request("cpu", count, allowance: count))
      timed(() => for _ in 0..count { permits.acquire(request("cpu", 1), 0s).release() })
    }
    :join_and_leave => {
      _grant = permits.acquire(request("cpu", count), 0s)
      timed(
        () => for at in 0..count { _ticket = permits.ask(request("cpu", 1, allowance: at % 2)) }
      )
    }
    :leave_for_next => {
      _grant = permits.acquire(request("cpu", 1), 0s)
      timed(
        () => for _ in 0..count {
          large = permits.ask(request("cpu", count, allowance: 0))
          small = permits.ask(request("cpu", 1))
          _ = take large
          small.collect(0s).release()
        }
      )
    }
    :ask_available => {
      _grant = permits.acquire(request("cpu", 1), 0s)
      _lender = permits.ask(request("cpu", count, allowance: 0, lends: true))
      timed(() => for _ in 0..count { _ = Permits.available("cpu") })
    }
  }
}

fn other_request(others: Others, at: Size, allowance: Size) -> Request {
  match others {
    :one_bundle => request("gpu", 1, allowance)
    :different_amounts => request("gpu", 1 + at, allowance)
    :lending_different_amounts => request("gpu", 1 + at, allowance, lends: true)
    :different_resources => {
      Permits.add_resource("file {at}", 1)
      asking_for([("gpu", 1), ("file {at}", 1)], allowance)
    }
  }
}

fn time_each_job(others: Others, size: Size, allowance: Size) -> List<Duration> {
  with Permits = Pool([("gpu", line_size), ("cpu", count)]) {
    _gpu = permits.acquire(request("gpu", line_size), 0s)
    _line = List.filled_by(size, at => permits.ask(other_request(others, at, allowance)))
    Job.all.map(job => best_time(5, () => time_job(job)))
  }
}

fn main() -> u8 {
  var report = Report()
  alone = time_each_job(:one_bundle, 0, 0)
  beside_lines = Others.all.flat_map(others => [
    time_each_job(others, line_size, 0),
    time_each_job(others, line_size, 5),
  ])
  for at, job in Job.all {
    worst = beside_lines.map(times => times[at]).max() else panic("there are several lines")
    what = "{job.name} beside a line, which took {alone[at]} alone"
    report.expect_under(alone[at] * most_slowdown, what, worst)
  }

  report.exit_code()
}
