// The lines that are waiting to collect an answer.
must only panic explicitly

import sorted { SortedMap }
import ./jobs { Number, Origin }

// Each line is in both maps, as its request's number, its caller and its own number.
pub type Collectors {
  by_request: SortedMap<(Number, Int, Int), ()> = SortedMap.new(),
  by_caller: SortedMap<(Int, Number, Int), ()> = SortedMap.new(),
}

const least = Int.min_value()

pub fn Collectors.new() -> Collectors { Collectors {} }

pub fn Collectors.size(self) -> Int { @by_request.size }

pub fn Collectors.add(edit self, request: Number, origin: Origin) {
  _ = @by_request.put((request, origin.caller, origin.line), ())
  _ = @by_caller.put((origin.caller, request, origin.line), ())
}

// Returns one of the lines that are waiting for the request.
pub fn Collectors.first(self, request: Number) -> Origin? {
  (found, caller, line) = (try @by_request.iter().at_least((request, least, least)).next()).key
  if found == request { Origin { caller, line } } else { none }
}

pub fn Collectors.remove(edit self, request: Number, origin: Origin) {
  _ = @by_request.remove((request, origin.caller, origin.line))
  _ = @by_caller.remove((origin.caller, request, origin.line))
}

pub fn Collectors.remove_caller(edit self, caller: Int) {
  loop {
    next = @by_caller.iter().at_least((caller, least, least)).next() else return
    (found, request, line) = next.key
    if found != caller { return }
    @remove(request, Origin { caller, line })
  }
}

test "a caller that leaves takes just its own lines with it" {
  var collectors = Collectors()
  for caller in 1..=3 {
    for line in 1..=2 { collectors.add(line + 6, Origin { caller, line }) }
  }

  collectors.remove_caller(1)
  collectors.remove(7, Origin { caller: 2, line: 1 })
  expect collectors.size() == 3 and collectors.first(6) is none
  expect collectors.first(7) == Origin { caller: 3, line: 1 }
  expect collectors.first(8) == Origin { caller: 2, line: 2 }
}
