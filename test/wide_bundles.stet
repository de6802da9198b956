// Times what happens around a request for every file, with many files in one pool and with the same
// number in small pools.

import permits { Permits, Pool, Ticket }
import ./shared/callers { Order, asking_for }
import ./shared/timing { Report, timed }

// A call that went through the whole bundle for each file would be some fifty times slower.
const most_slowdown = 16

// In each of these, one request wants every file. It waits, except in the last two.
type Job =
  | release_all
  | give_back_each
  | release_each
  | pass_with_each    // Later requests hold the files, one or two at a time.
  | serve_each_ahead  // Earlier waiters hold them, one at a time.
  | leave_ahead
  | refuse_ahead
  | list_holders
  | list_waiters
  | acquire_past_each
  | take_more_past_each

// `order` is the one in which the others come to the files.
data Kind { job: Job, order: Order, lends: Bool }

type File = (Text, Int)

fn Kind.ask(self, bundle: [File], allowance: Size = 0) -> Ticket {
  permits.ask(asking_for(bundle, allowance, @lends))
}

// Each waits for the gpu and one file. The oldest comes last in the list.
fn Kind.wait_for_each(self, files: [File], allowance: Size = 0) -> List<Ticket> {
  var line = files.map(file => @ask([("gpu", 1), file], allowance))
  line.reverse()
  line
}

fn Kind.time_job(self, all: [File], others: [File]) -> Duration {
  gpu = @ask([("gpu", 1)]).collect(0s)
  match @job {
    :release_all | :give_back_each => {
      holder = @ask(others).collect(0s)
      _waiter = @ask(all)
      timed(() => if @job is :release_all {
        holder.give_back(others)
      } else {
        for file in others { holder.give_back([file]) }
      })
    }
    :release_each | :list_holders => {
      var holders = others.map(file => @ask([file]))
      holders.reverse()
      waiter = @ask(all)
      timed(() => if @job is :list_holders {
        _ = waiter.blockers()
      } else {
        while holders.pop() is some(_holder) {}
      })
    }
    :pass_with_each => {
      var holder = @ask(others[..1]).collect(0s)
      _waiter = @ask(all, allowance: all.size)
      timed(() => for file in others[1..] { holder = @ask([file]).collect(0s) })
    }
    :serve_each_ahead => {
      var line = @wait_for_each(others, allowance: 5)
      gpu.release()
      _waiter = @ask(all)
      timed(() => while line.pop() is some(ticket) { ticket.collect(0s).release() })
    }
    :leave_ahead | :refuse_ahead | :list_waiters => {
      var line = @wait_for_each(others)
      waiter = @ask(all)
      timed(() => match @job {
        :refuse_ahead => Permits.set_capacity("gpu", 0)
        :list_waiters => { _ = waiter.blockers() }
        else => while line.pop() is some(_leaver) {}
      })
    }
    :acquire_past_each | :take_more_past_each => {
      _line = @wait_for_each(others, allowance: 5)
      timed(() => if @job is :acquire_past_each {
        @ask(all).collect(0s).release()
      } else {
        gpu.take_more(all)
      })
    }
  }
}

fn Kind.time_pool(self, size: Size) -> Duration {
  all = List.filled_by(size, at => ("file {1 + at}", 1))
  others = @order.numbers(size).map(number => ("file {number}", 1))
  with Permits = Pool(all + [("gpu", 1)]) { @time_job(all, others) }
}

fn main() -> u8 {
  var report = Report()
  for job in Job.all {
    for order in Order.all {
      for lends in [false, true] {
        kind = Kind { job, order, lends }
        report.expect_to_scale(most_slowdown, "{kind}", size => kind.time_pool(size))
      }
    }
  }

  report.exit_code()
}
