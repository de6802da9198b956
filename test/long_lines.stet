// Times calls for cpu in a pool where a long line is waiting for gpu, and in one where nobody is.

import permits { Permits, Pool, Request, Ticket }

const line_size = 10_000
const count = 5000

// A call that looked through the whole line each time would be hundreds of times slower.
const most_slowdown = 20

fn request(resource: Str, amount: Int) -> Request {
  Request { name: "someone", bundle: [(resource, amount)], allowance: 5 }
}

fn line_up(size: Size, request: Request) -> List<Ticket> {
  List.filled_by(size, _ => permits.ask(request))
}

// Returns how long one release takes to grant many waiters.
fn time_release(gpu_waiters: Size) -> Duration {
  with Permits = Pool([("gpu", 1), ("cpu", count)]) {
    _gpu = permits.acquire(request("gpu", 1), 0s)
    _gpu_line = line_up(gpu_waiters, request("gpu", 1))
    grant = permits.acquire(request("cpu", count), 0s)
    _cpu_line = line_up(count, request("cpu", 1))
    start = Clock.monotonic()
    grant.release()
    Clock.monotonic() - start
  }
}

fn main() -> u8 {
  alone = time_release(0)
  beside_line = time_release(line_size)
  Console.print("{alone} alone, and {beside_line} beside the line")
  if beside_line > alone * most_slowdown { 1 } else { 0 }
}
