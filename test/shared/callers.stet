// The requests and the lines that the scripts time.

import permits { Request, Ticket }
import random

pub fn asking_for(bundle: [(Text, Int)], allowance: Size = 0, lends: Bool = false) -> Request {
  Request { name: "someone", bundle, allowance, lends }
}

pub fn line_up(size: Size, request: Request) -> List<Ticket> {
  List.filled_by(size, _ => permits.ask(request))
}

pub type Lenders = nobody | half | everyone

// Draws whether the next request lends.
pub fn Lenders.include_next(self, edit rng: random.Rng) -> Bool {
  match self {
    :nobody => false
    :half => rng.below(2) == 0
    :everyone => true
  }
}

pub type Order = rising | falling | shuffled

// Returns the numbers from 1 to `size` in this order, which is the same on every run.
pub fn Order.numbers(self, size: Size) -> List<Int> {
  var numbers = List.filled_by(size, at => 1 + at), rng = random.new(1)
  match self {
    :rising => {}
    :falling => numbers.reverse()
    :shuffled => rng.shuffle(edit numbers)
  }

  numbers
}
