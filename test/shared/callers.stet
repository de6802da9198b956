// The requests and the lines that the scripts time, and checks of how they end.

import permits { Grant, Request, Ticket }
import random

pub const gib = 1 << 30

pub fn asking_for(bundle: [(Text, Int)], allowance: Size = 0, lends: Bool = false) -> Request {
  Request { name: "someone", bundle, allowance, lends }
}

pub fn holding(bundle: [(Text, Int)]) -> Grant { permits.acquire(asking_for(bundle), 0s) }

pub fn line_up(size: Size, request: Request) -> List<Ticket> {
  List.filled_by(size, _ => permits.ask(request))
}

// Lists this much of each of 50,000 files.
pub fn files_of(amount: Int) -> List<(Text, Int)> {
  List.filled_by(50_000, at => ("file {at}", amount))
}

pub fn is_waiting(ticket: Ticket) -> Bool { ticket.allowance_left() is not none }

pub fn check(holds: Bool, rule: Str) {
  if not holds { panic("it should be that {rule}") }
}

pub type Lenders = nobody | half | everyone

// Draws whether the next request lends.
pub fn Lenders.include_next(self, edit rng: random.Rng) -> Bool {
  match self {
    :nobody => false
    :half => rng.below(2) == 0
    :everyone => true
  }
}

pub type Order = rising | falling | shuffled

// Returns the numbers from 1 to `size` in this order, which is the same on every run.
pub fn Order.numbers(self, size: Size) -> List<Int> {
  var numbers = List.filled_by(size, at => 1 + at), rng = random.new(1)
  match self {
    :rising => {}
    :falling => numbers.reverse()
    :shuffled => rng.shuffle(edit numbers)
  }

  numbers
}
