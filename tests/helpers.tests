// What the tests of the public calls share.

import permits { Grant, Request, Ticket }
import tasks

// Takes the bundle with a timeout of 0s, so it fails if the request would have to wait.
pub fn holds(name: Str, bundle: [(Text, Int)]) -> Grant {
  permits.acquire(Request { name, bundle, allowance: 0 }, 0s)
}

pub fn asks(name: Str, bundle: [(Text, Int)], allowance: Size = 0, lends: Bool = false) -> Ticket {
  permits.ask(Request { name, bundle, allowance, lends })
}

pub fn described(ticket: Ticket) -> List<Text> { ticket.blockers().map(blocker => "{blocker}") }

// Does the work in a task that has already been canceled.
pub fn when_canceled(work: fn()) {
  tasks.cancel_when(
    () => {
      _ = tasks.sleep(1m)
      work()
    },
    () => { _ = tasks.sleep(1s) },
  )
}

// Does the work in a task whose deadline has already passed.
pub fn when_late(work: fn()) {
  tasks.limit_waits(1s, () => {
    _ = tasks.sleep(2s)
    work()
  })
}
