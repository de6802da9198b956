// Times the same number of waiters for one bundle as one large crowd, and as many small ones.

import permits { Permits, Pool, Request, Ticket }
import random
import ./shared/callers { Lenders, asking_for, holding }
import ./shared/timing { Report, timed }

// A call that looked through the whole crowd each time would be some fifty times slower.
const most_slowdown = 8

type Ending =
  | served_in_turn
  | served_at_once
  | served_between_leavers  // Every other member gives up just before its turn.
  | oldest_leave_first
  | newest_leave_first
  | leave_shuffled

// It's the same bundle even if callers list it differently.
type Wants = one_resource | several | several_listed_differently

type Allowances = zero | few | huge | mixed

data Crowd { wants: Wants, allowances: Allowances, lenders: Lenders }

fn Crowd.member(self, edit rng: random.Rng) -> Request {
  var bundle: List<(Text, Int)> = match @wants {
    :one_resource => [("cpu", 1)]
    :several | :several_listed_differently => [("cpu", 1), ("memory", 2), ("disk", 1), ("disk", 1)]
  }

  if @wants is :several_listed_differently { rng.shuffle(edit bundle) }
  allowance = match @allowances {
    :zero => 0
    :few => 5
    :huge => 1_000_000
    :mixed => rng.below(3)
  }

  asking_for(bundle, allowance, @lenders.include_next(edit rng))
}

// Only cpu is ever short, so a look at the other resources alone would suggest that everyone fits.
fn time_crowd(crowd: Crowd, size: Size, ending: Ending) -> Duration {
  with Permits = Pool([("cpu", size), ("memory", 2 * size), ("disk", 2 * size)]) {
    var rng = random.new(1)
    holder = holding([("cpu", size)])
    timed(() => {
      // Tickets are taken from the end of this list.
      var tickets: List<Ticket> = List.filled_by(size, _ => permits.ask(crowd.member(edit rng)))
      if ending is not :newest_leave_first { tickets.reverse() }
      match ending {
        :served_in_turn | :served_between_leavers => holder.give_back([("cpu", 1)])
        :served_at_once => holder.give_back([("cpu", size)])
        :leave_shuffled => rng.shuffle(edit tickets)
        :oldest_leave_first | :newest_leave_first => {}
      }

      while tickets.pop() is some(ticket) {
        if ending is :served_between_leavers { _leaver = tickets.pop() }
        if ending is :served_in_turn | :served_at_once | :served_between_leavers {
          ticket.collect(0s).release()
        }
      }
    })
  }
}

fn main() -> u8 {
  var crowds = List<Crowd>()
  for allowances in Allowances.all {
    for wants in Wants.all { crowds.push(Crowd { wants, allowances, lenders: :nobody }) }
    crowds.push(Crowd { wants: :several, allowances, lenders: :half })
    crowds.push(Crowd { wants: :one_resource, allowances, lenders: :everyone })
  }

  var report = Report()
  for crowd in crowds {
    for ending in Ending.all {
      what = "{crowd}, {ending.name}"
      report.expect_to_scale(most_slowdown, what, size => time_crowd(crowd, size, ending))
    }
  }

  report.exit_code()
}
