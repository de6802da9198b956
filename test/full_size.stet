// Runs lines as long as users have them, and holds each to the time that its owner asked for.

import permits { Grant, Permits, Pool, Request, Ticket }

fn one(resource: Str, allowance: Size = 0) -> Request {
  Request { name: "someone", bundle: [(resource, 1)], allowance }
}

fn line_up(size: Size, request: Request) -> List<Ticket> {
  List.filled_by(size, _ => permits.ask(request))
}

fn check(holds: Bool, rule: Str) {
  if not holds { panic("it should be that {rule}") }
}

fn hand_over_beside_line(allowance: Size) -> Duration {
  with Permits = Pool([("gpu", 1), ("disk", 1)]) {
    _gpu = permits.acquire(one("gpu"), 0s)
    var disk: Grant = permits.acquire(one("disk"), 0s)
    line = line_up(20_000, one("gpu", allowance))

    start = Clock.monotonic()
    for _ in 0..20_000 {
      ticket = permits.ask(one("disk"))
      disk.release()
      disk = ticket.collect(0s)
    }

    time = Clock.monotonic() - start
    check(line.all(ticket => not ticket.wait(0s)), "the gpu's line is still waiting")
    time
  }
}

fn is_quick(what: Str, time: Duration, limit: Duration) -> Bool {
  Console.print("{what}: {time}, of at most {limit}")
  time < limit
}

fn main() -> u8 {
  var verdicts = List<Bool>()
  for allowance in [0, 5] {
    time = hand_over_beside_line(allowance)
    verdicts.push(is_quick("handovers beside a line with allowance {allowance}", time, 500ms))
  }

  if verdicts.has(false) { 1 } else { 0 }
}
