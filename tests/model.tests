// A slow model that's written from the specification, and the steps that tests take in it. It keeps
// no totals or counters: it works everything out from one list of requests.

import permits { Blocker, Problem }
import random

pub const names: List<Text> = ["a", "b", "c"]

type Small = Int where 0 <= it <= 3
type Allowance = Int where 0 <= it <= 5
type Resource = Int where 0 <= it < 3
type Capacity = Int where 0 <= it <= 6
pub type Units = [Small; 3]  // How many of each resource, in the order of `names`.
pub type Totals = [Int; 3]   // A holder that takes more may come to more than any one step names.

// A u8 picks one of the requests that haven't ended, and a Bool says whether a new one lends.
pub type Step =
  | ask(Units, Allowance, Bool)
  | try_now(Units, Allowance, Bool)  // It asks with a timeout of 0s.
  | take_more(u8, Units)
  | give_back(u8, Units)
  | leave(u8)
  | resize(Resource, Capacity)

pub type Steps = List<Step> where it.size <= 64

pub type State = waiting | granted

pub data Request {
  id: Int,
  name: Text,
  units: Totals,
  allowance: Int,
  lends: Bool = false,
  state: State = :waiting,
  passers: List<Int> = [],
}

pub data Model { capacities: [Int; 3], requests: List<Request> = [] }

pub fn totals(units: Units) -> Totals { [units[0], units[1], units[2]] }

pub fn Model.free(self, resource: Int) -> Int {
  holders = @requests.filter(request => request.state == :granted)
  @capacities[resource] - holders.sum(holder => holder.units[resource])
}

fn Model.lacks(self, request: Request, resource: Int) -> Bool {
  request.units[resource] > 0 and request.units[resource] > @free(resource)
}

// Whether a later request for this amount of the resource competes with the waiter for it.
fn Model.competes(self, waiter: Request, resource: Int, amount: Int) -> Bool {
  if amount == 0 or waiter.units[resource] == 0 { return false }
  left = max(@free(resource), 0) - amount
  not waiter.lends or left < waiter.units[resource]
}

fn Model.contested(self, later: Request, earlier: Request) -> List<Int> {
  [0, 1, 2].filter(resource => @competes(earlier, resource, later.units[resource]))
}

fn Model.would_pass(self, later: Request, earlier: Request) -> Bool {
  earlier.state == :waiting and earlier.id < later.id and not @contested(later, earlier).is_empty()
}

pub fn Request.allowance_left(self) -> Int? {
  if @state == :waiting { @allowance - @passers.size } else { none }
}

fn Request.amounts_of(self, resources: [Int]) -> List<(Text, Int)> {
  resources.filter(at => @units[at] > 0).map(at => (copy names[at], Int(@units[at])))
}

pub fn Model.blockers(self, request: Request) -> List<Blocker> {
  if request.state == :granted { return [] }
  lacking = [0, 1, 2].filter(resource => @lacks(request, resource))

  var found = List<Blocker>()
  for other in @requests {
    Request { id, name, .. } = other
    if other.state == :granted and not other.amounts_of(lacking).is_empty() {
      found.push(Blocker { id, name, reason: :holds, amounts: other.amounts_of(lacking) })
    }

    if other.passers.size == other.allowance and @would_pass(request, other) {
      amounts = other.amounts_of(@contested(request, other))
      found.push(Blocker { id, name, reason: :goes_first, amounts })
    }
  }

  found
}

// Says why a new request would be refused, or returns none if it would be granted or put in line.
pub fn Model.refusal(self, units: Units, may_wait: Bool) -> Problem? {
  if [0, 1, 2].find_where(at => units[at] > @capacities[at]) is some(at) {
    return :too_large(names[at])
  }

  latest = Request { id: Int.max_value(), name: "", units: totals(units), allowance: 0 }
  if may_wait or @blockers(latest).is_empty() { none } else { :timed_out }
}

// Tries each amount of the resource that's free, and returns the most that nobody would block.
pub fn Model.available(self, resource: Int) -> Int {
  spent = @requests.filter(request => request.allowance_left() == 0)
  var most = 0
  for amount in 1..=@free(resource) {
    if not spent.any(waiter => @competes(waiter, resource, amount)) { most = amount }
  }

  most
}

// Grants the oldest request that nobody blocks, until there's none. Returns their ids.
pub fn Model.settle(edit self) -> List<Int> {
  var granted = List<Int>()
  while @requests.find_where(r => r.state == :waiting and @blockers(r).is_empty()) is some(at) {
    chosen = copy @requests[at]
    for other in 0..at {
      if @would_pass(chosen, @requests[other]) { @requests[other].passers.push(chosen.id) }
    }

    @requests[at].state = :granted
    granted.push(chosen.id)
  }

  granted
}

// Returns why it was refused, or none if it wasn't.
pub fn Model.take_more(edit self, holder: Int, extra: Units) -> Problem? {
  held = @requests[holder].units
  for at in 0..3 {
    if extra[at] > 0 and held[at] + extra[at] > @capacities[at] { return :too_large(names[at]) }
  }

  latest = Request { id: Int.max_value(), name: "", units: totals(extra), allowance: 0 }
  if not @blockers(latest).is_empty() { return :timed_out }
  for other in 0..@requests.size {
    if @would_pass(latest, @requests[other]) { @requests[other].passers.push(@requests[holder].id) }
  }

  for at in 0..3 { @requests[holder].units[at] += extra[at] }
  none
}

// Returns the position of one of the requests that have been granted, if any has.
pub fn Model.pick_holder(self, pick: u8) -> Int? {
  holders = List.filled_by(@requests.size, at => at).filter(at => @requests[at].state == :granted)
  if holders.is_empty() { none } else { holders[Int(pick) % holders.size] }
}

// Returns why it was refused, or none if it wasn't.
pub fn Request.give_back(edit self, part: Units) -> Problem? {
  held = if @state == :granted { @units } else { [0, 0, 0] }
  if [0, 1, 2].find_where(at => part[at] > held[at]) is some(at) { return :not_held(names[at]) }
  for resource in 0..3 { @units[resource] -= part[resource] }
  none
}

// Returns the ids of the waiters that it turned away.
pub fn Model.resize(edit self, resource: Int, capacity: Int) -> List<Int> {
  @capacities[resource] = capacity
  waiting = @requests.filter(r => r.state == :waiting)
  refused = waiting.filter(r => [0, 1, 2].any(at => r.units[at] > @capacities[at])).map(r => r.id)
  @requests.retain(r => not refused.has(r.id))
  refused
}

fn random_units(edit rng: random.Rng, limit: Small) -> Units {
  var units: Units = [0, 0, 0]
  for edit amount in units {
    if rng.below(2) == 0 { amount = 1 + rng.below(limit) }
  }

  units
}

pub type Lenders = nobody | half | everyone

fn Lenders.include_next(self, edit rng: random.Rng) -> Bool {
  match self {
    :nobody => false
    :half => rng.below(2) == 0
    :everyone => true
  }
}

// These steps mostly succeed, and come in a mix that keeps several requests waiting.
pub fn busy_steps(seed: u32, lenders: Lenders) -> List<Step> {
  var rng = random.new(seed), steps = List<Step>()
  for _ in 0..100 {
    steps.push(match rng.below(14) {
      0..=5 => :ask(random_units(edit rng, 3), rng.below(4), lenders.include_next(edit rng))
      6..=8 => :leave(u8(rng.below(6)))
      9..=10 => :give_back(u8(rng.below(6)), random_units(edit rng, 1))
      11..=12 => :try_now(random_units(edit rng, 2), rng.below(4), lenders.include_next(edit rng))
      else => :resize(rng.below(3), rng.below(7))
    })
  }

  steps
}

// In these steps callers choose from a few bundles, so many wait for the same one, and they leave
// from anywhere in the line.
pub fn crowded_steps(seed: u32, lenders: Lenders) -> List<Step> {
  var rng = random.new(seed), steps = List<Step>()
  choices = List.filled_by(1 + rng.below(4), _ => random_units(edit rng, 3))
  for _ in 0..80 {
    units = choices[rng.below(choices.size)]
    steps.push(match rng.below(16) {
      0..=7 => :ask(units, rng.below(6), lenders.include_next(edit rng))
      8..=10 => :leave(u8(rng.below(3)))
      11..=12 => :leave(u8(rng.below(256)))
      13 => :give_back(u8(rng.below(3)), random_units(edit rng, 1))
      14 => :try_now(random_units(edit rng, 1), 0, false)
      else => :resize(rng.below(3), 2 + rng.below(5))
    })
  }

  steps
}

// In these steps one resource is scarce and the others aren't, so those who wait have some to lend.
pub fn lopsided_steps(seed: u32, lenders: Lenders) -> List<Step> {
  var rng = random.new(seed), steps: List<Step> = [:resize(0, 1), :resize(1, 6), :resize(2, 6)]
  for _ in 0..80 {
    var units = random_units(edit rng, 3)
    units[0] = if rng.below(3) == 0 { 1 } else { 0 }
    steps.push(match rng.below(16) {
      0..=6 => :ask(units, rng.below(3), lenders.include_next(edit rng))
      7..=11 => :leave(u8(rng.below(256)))
      12..=13 => :give_back(u8(rng.below(256)), random_units(edit rng, 1))
      14 => :try_now(units, 0, lenders.include_next(edit rng))
      else => :resize(1 + rng.below(2), 3 + rng.below(4))
    })
  }

  steps
}

// Has a holder try to take more after about half of the steps.
pub fn with_extras(seed: u32, steps: [Step]) -> List<Step> {
  var rng = random.new(seed), mixed = List<Step>()
  for step in steps {
    mixed.push(step)
    if rng.below(2) == 0 {
      mixed.push(:take_more(u8(rng.below(256)), random_units(edit rng, 2)))
    }
  }

  mixed
}
