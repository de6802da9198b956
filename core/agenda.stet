// Lists the resources that may have stopped blocking the fronts that watch them, each from some id
// on. The earliest comes out first, so that several resources' fronts are served as one line.

import sorted { SortedMap }

pub type Agenda { items: SortedMap<(Int, Text), ()> = SortedMap.new() }
  claim @items.is_valid()

// The waiter with this id will be looked at, if it's a front that watches this resource.
pub spec fn Agenda.covers(self, resource: Str, id: Int) -> Bool {
  any item in @items.entries() { item.key.0 <= id and item.key.1 == resource }
}

pub fn Agenda.new() -> Agenda {
  claim every resource: Text {
    every id: Int { not result.covers(resource, id) }
  }

  Agenda {}
}

pub fn Agenda.add(edit self, resource: Str, start: Int) {
  claim every r: Text {
    every id: Int {
      @covers(r, id) == ((old self).covers(r, id) or (r == resource and start <= id))
    }
  }

  _ = @items.put((start, copy resource), ())
}

pub fn Agenda.pop(edit self) -> (Int, Text)? {
  claim every r: Text {
    every id: Int {
      if (old self).covers(r, id) {
        result is some((start, resource)) and start <= id and (r == resource or @covers(r, id))
      }
    }
  }

  item = try @items.pop_first()
  item.key
}
