// Times calls for cpu in a pool where a long line is waiting for gpu, and in one where nobody is.

import permits { Permits, Pool, Request, Ticket }

const line_size = 10_000
const count = 5000

// A call that looked through the whole line each time would be over a hundred times slower.
const most_slowdown = 20

// Each of these is done `count` times, or to that many waiters at once.
type Job = acquire | acquire_after_timeout | release | give_back | refused_try | grant_waiters

fn request(resource: Str, amount: Int, allowance: Size = 5) -> Request {
  Request { name: "someone", bundle: [(resource, amount)], allowance }
}

fn line_up(size: Size, request: Request) -> List<Ticket> {
  List.filled_by(size, _ => permits.ask(request))
}

fn timed(work: fn() fails permits.Problem) -> Duration {
  start = Clock.monotonic()
  work()
  Clock.monotonic() - start
}

fn time_job(job: Job) -> Duration {
  match job {
    :acquire => {
      var tickets = List<Ticket>()
      timed(() => { tickets = line_up(count, request("cpu", 1)) })
    }
    :acquire_after_timeout => {
      _grant = permits.acquire(request("cpu", 1), 0s)
      _ = permits.ask(request("cpu", count)).wait(0s)
      var tickets = List<Ticket>()
      timed(() => { tickets = line_up(count - 1, request("cpu", 1)) })
    }
    :release => {
      var grants = List.filled_by(count, _ => permits.acquire(request("cpu", 1), 0s))
      timed(() => grants.clear())
    }
    :give_back => {
      grant = permits.acquire(request("cpu", count), 0s)
      timed(() => for _ in 0..count { grant.give_back([("cpu", 1)]) })
    }
    :refused_try => {
      _grant = permits.acquire(request("cpu", count), 0s)
      timed(
        () => for _ in 0..count {
          _never = permits.acquire(request("cpu", 1), 0s) catch :timed_out { continue }
        }
      )
    }
    :grant_waiters => {
      grant = permits.acquire(request("cpu", count), 0s)
      _line = line_up(count, request("cpu", 1))
      timed(() => grant.give_back([("cpu", count)]))
    }
  }
}

// Takes the best of several runs, since the machine may be busy with something else during one.
fn best_time(job: Job, gpu_waiters: Size, allowance: Size) -> Duration {
  var best = forever
  for _ in 0..5 {
    with Permits = Pool([("gpu", 1), ("cpu", count)]) {
      _gpu = permits.acquire(request("gpu", 1), 0s)
      _line = line_up(gpu_waiters, request("gpu", 1, allowance))
      best = min(best, time_job(job))

      // Unlike its waiters' leaving one by one, this ends the line in a single step.
      Permits.set_capacity("gpu", 0)
    }
  }

  best
}

fn main() -> u8 {
  var code: u8 = 0
  for job in Job.all {
    alone = best_time(job, 0, 0)
    beside_line = max(best_time(job, line_size, 0), best_time(job, line_size, 5))
    Console.print("{job.name}: {alone} alone, and {beside_line} beside the line")
    if beside_line > alone * most_slowdown { code = 1 }
  }

  code
}
