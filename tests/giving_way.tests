// Tests that a loop of refused calls lets other tasks run, through the public interface alone.

import permits { Grant, Permits, Pool, Problem, Request }
import tasks
import ./helpers { holds }

const most_calls = 100

type Call = try_now | wait_a_second | take_ticket | take_more

type Caller = active | late | canceled

// Makes the call over and over, and returns what it failed with until it succeeded. Meanwhile
// another task has ten turns, and then gives back the memory, grows cpu from 2 to 8 and adds a
// disk.
fn refusals_of(call: Call, bundle: [(Text, Int)], caller: Caller = :active) -> List<Problem> {
  Permits.set_capacity("cpu", 2)
  ann = holds("ann", [])
  bo = holds("bo", [("memory", 8)])
  (refusals, _) = tasks.all(
    // The deadline and the cancel come at once, or the other task would finish before the loop.
    () => match caller {
      :active => retry(call, ann, bundle)
      :late => tasks.limit_waits(0s, () => retry(call, ann, bundle))
      :canceled => tasks.cancel_when(
        () => {
          _ = tasks.sleep(1m)
          retry(call, ann, bundle)
        },
        () => {},
      )
    },
    () => {
      for _ in 0..10 { _ = tasks.sleep(0s) }
      bo.give_back([("memory", 8)])
      Permits.set_capacity("cpu", 8)
      Permits.add_resource("disk", 4)
    },
  )

  refusals
}

// Expects the other task to finish while the loop is under way.
fn retry(call: Call, grant: Grant, bundle: [(Text, Int)]) -> List<Problem> {
  request = Request { name: "ann", bundle, allowance: 0 }
  var refusals = List<Problem>()
  expect Permits.usage("disk") is none
  for _ in 0..most_calls {
    match call {
      :try_now => { _ = permits.acquire(request, 0s) }
      :wait_a_second => { _ = permits.acquire(request, 1s) }
      :take_ticket => { _ = permits.ask(request) }
      :take_more => grant.take_more(bundle)
    } catch problem {
      refusals.push(problem)
      continue
    }

    break
  }

  expect Permits.usage("disk") is not none
  refusals
}

with Permits = Pool([("cpu", 4), ("memory", 8)])

test "a loop of calls that can't wait lets the holder give back" {
  refusals = refusals_of(each(:try_now, :take_more), [("memory", 1)])
  expect refusals.size < most_calls and refusals.all(refusal => refusal == :timed_out)
}

test "a loop of refused calls lets another task grow the pool" {
  (resource, problem) = each(("cpu", Problem.too_large("cpu")), ("disk", :unknown_resource("disk")))
  refusals = refusals_of(each(Call.all), [(resource, 4)])
  expect refusals.size < most_calls and refusals.all(refusal => refusal == problem)
}

test "a call that could never succeed lets other tasks run, whatever is wrong with it" {
  most = Int.max_value()
  bundle: List<(Text, Int)> =
    each([("cpu", 9)], [("tape", 1)], [("cpu", -1)], [("cpu", most), ("cpu", most)])
  expect refusals_of(each(Call.all), bundle).size == most_calls
}

test "a call from a task that's canceled or past its deadline lets other tasks run" {
  (caller, problem) = each((Caller.late, Problem.timed_out), (:canceled, :canceled))
  refusals = refusals_of(each(Call.all), [(each("cpu", "memory"), 1)], caller)
  expect refusals == List.filled(most_calls, problem)
}
