// Compares the line with the slow model.

import ./model {
  Units, Lenders, Model, Request, Step, Steps, busy_steps, crowded_steps, lopsided_steps, names,
  totals, with_extras,
}
import ../core/blockers
import ../core/bundles
import ../core/line { Line }

fn bundle_of(units: Units) -> bundles.Bundle {
  bundles.of(names.map(name => (name, Int(units[names.find(name) else panic("it's a name")]))))
}

fn take_step(edit line: Line, edit model: Model, step: Step, name: Str) {
  match step {
    :ask(units, allowance, lends) | :try_now(units, allowance, lends) => {
      may_wait = step is :ask(_, _, _)
      if model.refusal(units, may_wait) is some(refusal) {
        expect line.ask(name, bundle_of(units), allowance, lends, may_wait) fails problem
          and problem == refusal
        return
      }

      id = line.ask(name, bundle_of(units), allowance, lends, may_wait)
      model.requests.push(Request { id, name, units: totals(units), allowance, lends })
      expect model.settle() == if line.ledger.grants.has(id) { [id].list() } else { [] }
      expect may_wait or line.ledger.grants.has(id)
    }
    :take_more(pick, extra) => if model.pick_holder(pick) is some(at) {
      id = model.requests[at].id
      if model.take_more(at, extra) is some(refusal) {
        expect line.take_more(id, bundle_of(extra)) fails problem and problem == refusal
      } else {
        line.take_more(id, bundle_of(extra))
        expect model.settle() == []
      }
    }
    :give_back(pick, part) => if not model.requests.is_empty() {
      edit request = model.requests[Int(pick) % model.requests.size]
      id = request.id
      if request.give_back(part) is some(refusal) {
        expect line.give_back(id, bundle_of(part)) fails problem and problem == refusal
      } else {
        expect line.give_back(id, bundle_of(part)) == model.settle()
      }
    }
    :leave(pick) => if not model.requests.is_empty() {
      request = model.requests.remove(Int(pick) % model.requests.size)
      expect line.leave(request.id) == model.settle()
    }
    :resize(resource, capacity) => {
      refused = model.resize(resource, capacity)
      resized = line.set_capacity(names[resource], capacity)
      expect resized.refused == refused and resized.granted == model.settle()
    }
  }
}

fn compare(steps: [Step]) {
  var line = Line(), model = Model { capacities: [4, 4, 4] }
  for name in names { line.add_resource(name, 4) }
  for at, step in steps {
    take_step(edit line, edit model, step, "caller {at}")
    waiting = model.requests.filter(request => request.state == :waiting)
    expect line.waiters.by_id.map((id, waiter) => (id, Int(waiter.passes))).sorted()
      == waiting.map(request => (request.id, Int(request.passers.size)))
    expect line.ledger.grants.size == model.requests.size - waiting.size
    for resource, name in names {
      expect line.ledger.capacity(name) - line.ledger.held(name) == model.free(resource)
      expect line.available(name) == model.available(resource)
    }

    for request in model.requests {
      found = blockers.of(line, request.id)
      if request.state == :granted {
        held = [0, 1, 2].map(resource => (copy names[resource], request.units[resource]))
        expect line.ledger.grants[request.id].bundle == bundles.of(held)
        expect found.is_empty()
      } else {
        expect found == model.blockers(request) and not found.is_empty()
        expect request.passers.size <= request.allowance
      }
    }
  }

  // Nobody is stuck: if each holder finishes, every waiter has its turn, and everything is free.
  while line.ledger.grants.keys().first() is some(id) { _ = line.leave(id) }
  expect line.waiters.by_id.is_empty() and names.all(name => line.ledger.held(name) == 0)
}

test "the line agrees with the model" (steps: Steps) { compare(steps) }

test "the line agrees with the model over a long, busy run" (seed: u32) {
  compare(busy_steps(seed, each(Lenders.all)))
}

test "the line agrees with the model when many want the same bundles" (seed: u32) {
  compare(crowded_steps(seed, each(Lenders.all)))
}

test "the line agrees with the model when waiters have much to lend" (seed: u32) {
  compare(lopsided_steps(seed, each(Lenders.all)))
}

test "the line agrees with the model when holders take more" (seed: u32, lenders: Lenders) {
  compare(with_extras(seed, each(busy_steps(seed, lenders), lopsided_steps(seed, lenders))))
}
