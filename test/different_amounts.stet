// Times the end of a line in which no two want the same amount of memory, as one long line and as
// many short ones. A timeout is a waiter's leaving, so it's on time if this is quick.

import permits { Permits, Pool, Request, Ticket }
import random
import ./shared/callers { Lenders, Order, asking_for, holding }
import ./shared/timing { Report, timed }

// A call that looked through the whole line for each waiter would be some fifty times slower. A
// deeper tree that doesn't fit in the processor's cache makes it up to five.
const most_slowdown = 16

// Why they wait.
type Trouble =
  | no_room
  | no_room_for_half  // The rest fit, and are granted when those ahead of them have gone.
  | left_for_lender   // They all fit, but would leave too little for an older waiter.
  | no_gpu            // There's memory for each, but they want the gpu too.

type Ending =
  | oldest_leave_first
  | newest_leave_first
  | leave_shuffled
  | larger_half_refused  // Memory shrinks.
  | older_half_refused   // They want the disk too, which shrinks.

data Kind { trouble: Trouble, order: Order, lenders: Lenders, most_allowance: Size }

// The pool has `4 * size` memory free, and each member has its own step from 1 to `size`.
fn Kind.members(self, size: Size, edit rng: random.Rng) -> List<Request> {
  @order.numbers(size).map(step => {
    bundle: List<(Text, Int)> = match @trouble {
      :no_room => [("memory", 4 * size + step)]
      :no_room_for_half => [("memory", (if step % 2 == 0 { 4 } else { 2 }) * size + step)]
      :left_for_lender => [("memory", size + step)]
      :no_gpu => [("memory", step), ("gpu", 1)]
    }

    lends = @lenders.include_next(edit rng)
    asking_for(bundle, rng.below(@most_allowance + 1), lends)
  })
}

fn time_ending(kind: Kind, size: Size, ending: Ending) -> Duration {
  with Permits = Pool([("memory", 8 * size), ("gpu", 1), ("disk", 1)]) {
    var rng = random.new(1)
    _holder = holding([("memory", 4 * size), ("gpu", 1), ("disk", 1)])
    reserved = if kind.trouble is :left_for_lender { 3 * size } else { 0 }
    _lender = permits.ask(asking_for([("gpu", 1), ("memory", reserved)], lends: true))

    var members = kind.members(size, edit rng)
    middle_amount = members.map(member => member.bundle[0].1).sorted()[size / 2]
    if ending is :older_half_refused {
      for edit member in members[..size / 2] { member.bundle.push(("disk", 1)) }
    }

    // Tickets are taken from the end of this list.
    var tickets: List<Ticket> = members.map(member => permits.ask(member))
    if ending is :oldest_leave_first { tickets.reverse() }
    if ending is :leave_shuffled { rng.shuffle(edit tickets) }

    timed(() => match ending {
      :larger_half_refused => Permits.set_capacity("memory", middle_amount)
      :older_half_refused => Permits.set_capacity("disk", 0)
      :oldest_leave_first | :newest_leave_first | :leave_shuffled => {
        while tickets.pop() is some(_leaver) {}
      }
    })
  }
}

fn main() -> u8 {
  var kinds = List<Kind>()
  for trouble in Trouble.all {
    for lenders in Lenders.all {
      for order in Order.all {
        kinds.push(Kind { trouble, order, lenders, most_allowance: 0 })
      }

      kinds.push(Kind { trouble, order: :shuffled, lenders, most_allowance: 5 })
    }
  }

  var report = Report()
  for kind in kinds {
    for ending in Ending.all {
      what = "{kind}, {ending.name}"
      report.expect_to_scale(most_slowdown, what, size => time_ending(kind, size, ending))
    }
  }

  report.exit_code()
}
