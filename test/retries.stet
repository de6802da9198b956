// Retries a refused request without a pause, while a task on the same core sleeps and then makes
// room for it. This needs the real clock, since a test's stands still while any task can run.

import permits { Permits, Pool, Problem }
import tasks
import ./shared/callers { asking_for }

const limit = 1s

type Call = try_now | wait_a_second | take_ticket

// Returns whether it was granted within the limit.
fn retry(call: Call, resource: Str, refusal: Problem) -> Bool {
  request = asking_for([(resource, 4)])
  start = Clock.monotonic()
  while Clock.monotonic() - start < limit {
    _grant = match call {
      :try_now => permits.acquire(request, 0s)
      :wait_a_second => permits.acquire(request, 1s)
      :take_ticket => permits.ask(request).collect(0s)
    } catch problem {
      if problem != refusal { panic("it should be refused because {refusal}") }
      continue
    }

    return true
  }

  false
}

fn ends_in_time(call: Call, resource: Str, refusal: Problem) -> Bool {
  with Permits = Pool([("cpu", 4)]) {
    Permits.set_capacity("cpu", 2)

    start = Clock.monotonic()
    (was_granted, _) = tasks.all(
      () => retry(call, resource, refusal),
      () => {
        _ = tasks.sleep(10ms)
        Permits.set_capacity("cpu", 8)
        Permits.add_resource("disk", 4)
      },
    )

    Console.print("{call.name} for {resource}: {Clock.monotonic() - start}, of at most {limit}")
    was_granted
  }
}

fn main() -> u8 {
  verdicts = Call.all.flat_map(call => [
    ends_in_time(call, "cpu", :too_large("cpu")),
    ends_in_time(call, "disk", :unknown_resource("disk")),
  ])
  if verdicts.has(false) { 1 } else { 0 }
}
