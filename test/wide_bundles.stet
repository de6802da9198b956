// Times what happens around a request for every file, with many files in one pool and with the same
// number in small pools.

import permits { Permits, Pool, Request, Ticket }
import random

const wide_size = 10_000
const narrow_size = 100

// A call that went through the whole bundle for each file would be some fifty times slower.
const most_slowdown = 16

// In each of these, one request wants every file. It waits, except in the last two.
type Job =
  | release_all
  | give_back_each
  | release_each
  | pass_with_each    // Later requests hold the files, one or two at a time.
  | serve_each_ahead  // Earlier waiters hold them, one at a time.
  | leave_ahead
  | refuse_ahead
  | list_holders
  | list_waiters
  | acquire_past_each
  | take_more_past_each

// The order in which the others come to the files.
type Order = same | opposite | shuffled

data Kind { job: Job, order: Order, lends: Bool }

type File = (Text, Int)

fn timed(work: fn() fails permits.Problem) -> Duration {
  start = Clock.monotonic()
  work()
  Clock.monotonic() - start
}

fn Kind.ask(self, bundle: [File], allowance: Size = 0) -> Ticket {
  permits.ask(Request { name: "someone", bundle, allowance, lends: @lends })
}

// Each waits for the gpu and one file. The oldest comes last in the list.
fn Kind.line_up(self, files: [File], allowance: Size = 0) -> List<Ticket> {
  var line = files.map(file => @ask([("gpu", 1), file], allowance))
  line.reverse()
  line
}

fn Kind.time_job(self, all: [File], others: [File]) -> Duration {
  gpu = @ask([("gpu", 1)]).collect(0s)
  match @job {
    :release_all | :give_back_each => {
      holder = @ask(others).collect(0s)
      _waiter = @ask(all)
      timed(() => if @job is :release_all {
        holder.give_back(others)
      } else {
        for file in others { holder.give_back([file]) }
      })
    }
    :release_each | :list_holders => {
      var holders = others.map(file => @ask([file]))
      holders.reverse()
      waiter = @ask(all)
      timed(() => if @job is :list_holders {
        _ = waiter.blockers()
      } else {
        while holders.pop() is some(_holder) {}
      })
    }
    :pass_with_each => {
      var holder = @ask(others[..1]).collect(0s)
      _waiter = @ask(all, allowance: all.size)
      timed(() => for file in others[1..] { holder = @ask([file]).collect(0s) })
    }
    :serve_each_ahead => {
      var line = @line_up(others, allowance: 5)
      gpu.release()
      _waiter = @ask(all)
      timed(() => while line.pop() is some(ticket) { ticket.collect(0s).release() })
    }
    :leave_ahead | :refuse_ahead | :list_waiters => {
      var line = @line_up(others)
      waiter = @ask(all)
      timed(() => match @job {
        :refuse_ahead => Permits.set_capacity("gpu", 0)
        :list_waiters => { _ = waiter.blockers() }
        else => while line.pop() is some(_leaver) {}
      })
    }
    :acquire_past_each | :take_more_past_each => {
      _line = @line_up(others, allowance: 5)
      timed(() => if @job is :acquire_past_each {
        @ask(all).collect(0s).release()
      } else {
        gpu.take_more(all)
      })
    }
  }
}

fn Kind.time_pool(self, size: Size) -> Duration {
  all = List.filled_by(size, at => ("file {at}", 1))
  var others = copy all, rng = random.new(1)
  match @order {
    :same => {}
    :opposite => others.reverse()
    :shuffled => rng.shuffle(edit others)
  }

  with Permits = Pool(all + [("gpu", 1)]) { @time_job(all, others) }
}

// Takes the best of several runs, since the machine may be busy with something else during one.
fn Kind.best_time(self, size: Size) -> Duration {
  var best = forever
  for _ in 0..3 {
    var total = 0s
    for _ in 0..wide_size / size { total += @time_pool(size) }
    best = min(best, total)
  }

  best
}

fn main() -> u8 {
  var code: u8 = 0
  for job in Job.all {
    for order in Order.all {
      for lends in [false, true] {
        kind = Kind { job, order, lends }
        narrow = kind.best_time(narrow_size)
        wide = kind.best_time(wide_size)
        Console.print("{kind}: {narrow} in small pools, and {wide} in one")
        if wide > narrow * most_slowdown { code = 1 }
      }
    }
  }

  code
}
