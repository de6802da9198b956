// How the scripts time their work, and judge the times.

import permits { Grant, Problem }

const large_size = 10_000
const small_size = 100

pub fn timed(work: fn() fails Problem) -> Duration {
  start = Clock.monotonic()
  work()
  Clock.monotonic() - start
}

// A closure can't use up a grant that it captures, so `timed` can't be given its release.
pub fn timed_release(take grant: Grant) -> Duration {
  start = Clock.monotonic()
  grant.release()
  Clock.monotonic() - start
}

// Takes the best of several runs, since the machine may be busy with something else during one.
pub fn best_time(runs: Size, time_run: fn() -> Duration fails Problem) -> Duration {
  var best = forever
  for _ in 0..runs { best = min(best, time_run()) }
  best
}

// Prints each time that it's given, and remembers whether any was too long.
pub type Report { has_failed: Bool = false }

pub fn Report.new() -> Report { Report {} }

pub fn Report.expect_under(edit self, limit: Duration, what: Str, time: Duration) {
  Console.print("{what}: {time}, of at most {limit}")
  if time >= limit { @has_failed = true }
}

// Compares one large job with small ones that add up to the same size. `time_job` takes a size.
pub fn Report.expect_to_scale(
  edit self,
  most_slowdown: Int,
  what: Str,
  time_job: fn(Size) -> Duration fails Problem,
) {
  small = best_time(3, () => {
    var total = 0s
    for _ in 0..large_size / small_size { total += time_job(small_size) }
    total
  })

  large = best_time(3, () => time_job(large_size))
  @expect_under(small * most_slowdown, "{what}, which took {small} in small jobs", large)
}

pub fn Report.exit_code(self) -> u8 {
  if @has_failed { 1 } else { 0 }
}
