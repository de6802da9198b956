// Compares the line with a slow model that's written from the specification. The model keeps no
// totals or counters: it works everything out from one list of requests.

import random
import ../core/blockers { Reason }
import ../core/bundles
import ../core/line { Line }

const names: List<Text> = ["a", "b", "c"]

type Small = Int where 0 <= it <= 3
type Resource = Int where 0 <= it < 3
type Capacity = Int where 0 <= it <= 6
type Amounts = [Small; 3]

// A u8 picks one of the requests that are waiting or granted.
type Step = ask(Amounts, Small) | give_back(u8, Amounts) | leave(u8) | resize(Resource, Capacity)
type Steps = List<Step> where it.size <= 64

type State = waiting | granted
data Request { id: Int, amounts: Amounts, allowance: Int, state: State, passers: List<Int> = [] }
data Model { capacities: [Int; 3], requests: List<Request> = [] }

fn Model.free(self, resource: Int) -> Int {
  holders = @requests.filter(request => request.state == :granted)
  @capacities[resource] - holders.sum(holder => holder.amounts[resource])
}

fn Model.lacks(self, request: Request, resource: Int) -> Bool {
  request.amounts[resource] > 0 and request.amounts[resource] > @free(resource)
}

fn Model.is_too_large(self, amounts: Amounts) -> Bool {
  [0, 1, 2].any(resource => amounts[resource] > @capacities[resource])
}

fn would_pass(later: Request, earlier: Request) -> Bool {
  earlier.state == :waiting
    and earlier.id < later.id
    and [0, 1, 2].any(resource => later.amounts[resource] > 0 and earlier.amounts[resource] > 0)
}

fn Model.blockers(self, request: Request) -> List<(Int, Reason)> {
  var found = List<(Int, Reason)>()
  for other in @requests {
    has_some = [0, 1, 2].any(resource => @lacks(request, resource) and other.amounts[resource] > 0)
    if other.state == :granted and has_some { found.push((other.id, :holds)) }
    if would_pass(request, other) and other.passers.size == other.allowance {
      found.push((other.id, :goes_first))
    }
  }

  found
}

// Grants the oldest request that nobody blocks, until there's none. Returns their ids.
fn Model.settle(edit self) -> List<Int> {
  var granted = List<Int>()
  while @requests.find_where(r => r.state == :waiting and @blockers(r).is_empty()) is some(at) {
    chosen = copy @requests[at]
    for edit other in @requests {
      if would_pass(chosen, other) { other.passers.push(chosen.id) }
    }

    @requests[at].state = :granted
    granted.push(chosen.id)
  }

  granted
}

fn bundle_of(amounts: Amounts) -> bundles.Bundle {
  bundles.of(names.map(name => (name, Int(amounts[names.find(name) else panic("it's a name")]))))
}

fn take_step(edit line: Line, edit model: Model, step: Step) {
  match step {
    :ask(amounts, allowance) => if model.is_too_large(amounts) {
      expect line.ask("", bundle_of(amounts), allowance) fails :too_large(_)
    } else {
      id = line.ask("", bundle_of(amounts), allowance)
      model.requests.push(Request { id, amounts, allowance, state: :waiting })
      expect model.settle() == if line.ledger.grants.has(id) { [id].list() } else { [] }
    }
    :give_back(pick, part) => if not model.requests.is_empty() {
      edit request = model.requests[Int(pick) % model.requests.size]
      id = request.id
      held = if request.state == :granted { request.amounts } else { [0, 0, 0] }
      if [0, 1, 2].any(resource => part[resource] > held[resource]) {
        expect line.give_back(id, bundle_of(part)) fails :not_held(_)
        return
      }

      for resource in 0..3 { request.amounts[resource] -= part[resource] }
      expect line.give_back(id, bundle_of(part)) == model.settle()
    }
    :leave(pick) => if not model.requests.is_empty() {
      request = model.requests.remove(Int(pick) % model.requests.size)
      expect line.leave(request.id) == model.settle()
    }
    :resize(resource, capacity) => {
      model.capacities[resource] = capacity
      refused = model.requests
        .filter(r => r.state == :waiting and model.is_too_large(r.amounts))
        .map(r => r.id)
      model.requests.retain(r => not refused.has(r.id))
      resized = line.set_capacity(names[resource], capacity)
      expect resized.refused == refused and resized.granted == model.settle()
    }
  }
}

fn compare(steps: [Step]) {
  var line = Line(), model = Model { capacities: [4, 4, 4] }
  for name in names { line.add_resource(name, 4) }
  for step in steps {
    take_step(edit line, edit model, step)
    waiting = model.requests.filter(request => request.state == :waiting)
    expect line.waiters.map(waiter => (waiter.id, Int(waiter.passes)))
      == waiting.map(request => (request.id, Int(request.passers.size)))
    expect line.ledger.grants.size == model.requests.size - waiting.size
    for resource, name in names {
      expect line.ledger.capacity(name) - line.ledger.held(name) == model.free(resource)
    }

    for request in model.requests {
      found = blockers.of(line, request.id).map(blocker => (blocker.id, blocker.reason))
      if request.state == :granted {
        expect line.ledger.grants[request.id].bundle == bundle_of(request.amounts)
        expect found.is_empty()
      } else {
        expect found == model.blockers(request) and not found.is_empty()
        expect request.passers.size <= request.allowance
      }
    }
  }

  // Nobody is stuck: if each holder finishes, every waiter has its turn, and everything is free.
  while line.ledger.grants.keys().first() is some(id) { _ = line.leave(id) }
  expect line.waiters.is_empty() and names.all(name => line.ledger.held(name) == 0)
}

test "the line agrees with the model" (steps: Steps) { compare(steps) }

fn random_amounts(edit rng: random.Rng, limit: Small) -> Amounts {
  var amounts: Amounts = [0, 0, 0]
  for edit amount in amounts {
    if rng.below(2) == 0 { amount = 1 + rng.below(limit) }
  }

  amounts
}

// These steps mostly succeed, and come in a mix that keeps several requests waiting.
test "the line agrees with the model over a long, busy run" (seed: u32) {
  var rng = random.new(seed), steps = List<Step>()
  for _ in 0..100 {
    steps.push(match rng.below(12) {
      0..=5 => :ask(random_amounts(edit rng, 3), rng.below(4))
      6..=8 => :leave(u8(rng.below(6)))
      9..=10 => :give_back(u8(rng.below(6)), random_amounts(edit rng, 1))
      else => :resize(rng.below(3), rng.below(7))
    })
  }

  compare(steps)
}
