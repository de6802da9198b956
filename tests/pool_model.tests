// Compares the calls that users make with the slow model, through the public interface alone.

import cores
import permits { Grant, Permits, Pool, Problem, Ticket, Usage }
import sim
import tasks
import ./model {
  Units, Lenders, Model, Request, Step, Steps, busy_steps, lopsided_steps, names, totals,
  with_extras,
}

// What the callers have in hand. A ticket is only collected when its grant is to grow or shrink, so
// bundles are granted and dropped in both forms.
type Callers {
  tickets: List<Ticket> = [],
  grants: List<Grant> = [],
  refusals: Map<Int, Problem> = Map(),  // These tickets are kept to the end.
}

// Writes amounts as a careless caller might, with zeros and with each resource named twice.
fn listed(units: Units) -> List<(Text, Int)> {
  [0, 1, 2].map(at => (copy names[at], Int(min(units[at], 1))))
    + [2, 1, 0].map(at => (copy names[at], Int(max(units[at] - 1, 0))))
}

// Returns whether the ticket was granted or refused in that time.
fn is_decided(ticket: Ticket, time: Duration) -> Bool {
  ticket.wait(time) catch :too_large(_) { true }
}

// Has a task wait on each undecided ticket while `change` is made. Just those in `decided` have to
// be woken, and at once: a wait that ran out would look again, and so hide a missing wake.
fn expect_woken(tickets: [Ticket], decided: [Int], change: fn() fails Problem) {
  start = Clock.monotonic()
  _ = tasks.all(
    () => {
      _ = tasks.sleep(1s)
      change()
    },
    () => tasks.each_index(tickets.size, at => {
      if is_decided(tickets[at], 0s) { return }
      is_due = decided.has(tickets[at].id())
      expect is_decided(tickets[at], 2s) == is_due
      expect Clock.monotonic() - start == if is_due { 1s } else { 2s }
    }),
  )
}

// Keeps the request's ticket, or its grant if it may not wait, and returns its id.
fn Callers.ask(edit self, request: permits.Request, may_wait: Bool) -> Int {
  if may_wait {
    @tickets.push(permits.ask(request))
    @tickets[@tickets.size - 1].id()
  } else {
    @grants.push(permits.acquire(request, 0s))
    @grants[@grants.size - 1].id()
  }
}

// Collects the ticket if it's still in hand, and returns its grant's position.
fn Callers.collect(edit self, id: Int) -> Int {
  if @tickets.find_where(ticket => ticket.id() == id) is some(at) {
    @grants.push(@tickets.remove(at).collect(0s))
  }

  @grants.find_where(grant => grant.id() == id) else panic("it keeps its ticket's id")
}

fn Callers.take_step(edit self, edit model: Model, step: Step, name: Str) {
  match step {
    :ask(units, allowance, lends) | :try_now(units, allowance, lends) => {
      may_wait = step is :ask(_, _, _)
      request = permits.Request { name, bundle: listed(units), allowance, lends }
      if model.refusal(units, may_wait) is some(refusal) {
        expect @ask(request, may_wait) fails problem and problem == refusal
        return
      }

      id = @ask(request, may_wait)
      model.requests.push(Request { id, name, units: totals(units), allowance, lends })
      granted = model.settle()
      expect may_wait or granted == [id]
    }
    :take_more(pick, extra) => if model.pick_holder(pick) is some(at) {
      grant = @grants[@collect(model.requests[at].id)]
      if model.take_more(at, extra) is some(refusal) {
        expect grant.take_more(listed(extra)) fails problem and problem == refusal
      } else {
        grant.take_more(listed(extra))
      }
    }
    :give_back(pick, part) => if not model.requests.is_empty() {
      edit request = model.requests[Int(pick) % model.requests.size]
      if request.state == :waiting { return }  // A ticket has no such call.
      grant = @grants[@collect(request.id)]
      if request.give_back(part) is some(refusal) {
        expect grant.give_back(listed(part)) fails problem and problem == refusal
      } else {
        expect_woken(@tickets, model.settle(), () => grant.give_back(listed(part)))
      }
    }
    :leave(pick) => if not model.requests.is_empty() {
      id = model.requests.remove(Int(pick) % model.requests.size).id
      var leaving = Callers {}
      if @tickets.find_where(ticket => ticket.id() == id) is some(at) {
        leaving.tickets.push(@tickets.remove(at))
      } else if @grants.find_where(grant => grant.id() == id) is some(at) {
        leaving.grants.push(@grants.remove(at))
      }

      expect_woken(@tickets, model.settle(), () => { leaving = Callers {} })
    }
    :resize(resource, capacity) => {
      refused = model.resize(resource, capacity)
      for id in refused { @refusals[id] = :too_large(names[resource]) }
      decided = refused + model.settle()
      expect_woken(@tickets, decided, () => Permits.set_capacity(names[resource], capacity))
    }
  }
}

fn Callers.expect_same(self, model: Model) {
  for resource, name in names {
    capacity = model.capacities[resource]
    expect Permits.usage(name) == Usage { capacity, held: capacity - model.free(resource) }
    expect Permits.available(name) == model.available(resource)
  }

  for ticket in @tickets {
    if model.requests.first_where(request => request.id == ticket.id()) is some(request) {
      expect ticket.wait(0s) == (request.state == :granted)
      expect ticket.blockers() == model.blockers(request)
      expect ticket.allowance_left() == request.allowance_left()
    } else {
      expect ticket.wait(0s) fails problem and problem == @refusals[ticket.id()]
      expect ticket.blockers() == [] and ticket.allowance_left() is none
    }
  }

  for grant in @grants {
    request =
      model.requests.first_where(request => request.id == grant.id()) else panic("it's held")
    for resource, name in names { expect grant.held(name) == request.units[resource] }
  }
}

fn compare(steps: [Step]) {
  sim.set_max_delay(0ms)
  var callers = Callers {}, model = Model { capacities: [4, 4, 4] }
  for at, step in steps {
    callers.take_step(edit model, step, "caller {at}")
    callers.expect_same(model)
  }

  _ = take callers
  expect names.all(name => Permits.usage(name)?.held == 0)
}

with Permits = Pool([("a", 4), ("b", 4), ("c", 4)])

test "the pool agrees with the model" (steps: Steps) { compare(steps) }

test "the pool agrees with the model over a long, busy run" (seed: u32) {
  compare(busy_steps(seed, each(Lenders.all)))
}

test "the pool agrees with the model when waiters have much to lend" (seed: u32) {
  compare(lopsided_steps(seed, :half))
}

test "the pool agrees with the model when holders take more" (seed: u32) {
  compare(with_extras(seed, lopsided_steps(seed, :half)))
}

// Asks again and again, without waiting, for some of each resource and for one that's never free.
fn keep_trying(timeout: Duration) {
  bundle = (names + ["taken"]).map(name => (copy name, 1))
  hopeless = permits.Request { name: "hopeless", bundle, allowance: 0 }
  loop {
    for _ in 0..4 { expect permits.acquire(hopeless, timeout) fails _ }
    if tasks.sleep(1s) is not :woke { return }
  }
}

// The model isn't told of the hopeless callers, so whatever difference they made would show.
test "tries that are turned away make no difference to anyone else" (seed: u32, lenders: Lenders) {
  timeout = each(0s, 0s - 1s)
  Permits.add_resource("taken", 1)
  _grant = permits.acquire(permits.Request { name: "", bundle: [("taken", 1)], allowance: 0 }, 0s)
  simulate(
    only: [],
    () => tasks.cancel_when(
      () => compare(busy_steps(seed, lenders)[..20]),
      () => cores.each(2, _ => keep_trying(timeout)),
    ),
  )
}
