// A report needs all three database connections, but short queries overlap so that one is always
// in use. The report lets two more go ahead, and then the connections are saved for it.

import permits { Permits, Pool, Request }
import tasks

fn run_query(number: Int) {
  name = "query {number}"
  grant = permits.acquire(Request { name, bundle: [("connection", 1)], allowance: 0 }, 10s)
  Console.print("{name} runs")
  _ = tasks.sleep(300ms)
  grant.release()
}

fn run_report() {
  request = Request { name: "report", bundle: [("connection", 3), ("memory", 2)], allowance: 2 }
  ticket = permits.ask(request)
  if not ticket.wait(150ms) {
    for blocker in ticket.blockers() { Console.print("report waits: {blocker}") }
  }

  grant = ticket.collect(10s)
  Console.print("report runs")
  _ = tasks.sleep(200ms)

  Console.print("report has its rows, and gives the connections back")
  grant.give_back([("connection", 3)])
  _ = tasks.sleep(200ms)

  Console.print("report is done with its {grant.held("memory")} memory")
  grant.release()
}

fn main() {
  with Permits = Pool([("connection", 3), ("memory", 4)]) {
    _ = tasks.all(
      () => tasks.each_index(4, index => {
        _ = tasks.sleep(200ms * index)
        run_query(index + 1)
      }),
      () => {
        _ = tasks.sleep(100ms)
        run_report()
      },
    )
  }
}
