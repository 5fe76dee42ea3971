// The partial trips that a search has kept, as it goes through the flights in order of departure.
// Each one links to the one that it grew from, so that its route can be read back.
import ./network { Route, Step }

pub data Partial<State> { state: State, step: Step, parent: Int? }

pub type Trail<State> { pub readonly partials: List<Partial<State>> = [], starts: List<Int> = [0] }

pub fn Trail.new() -> Trail<State> { Trail {} }

// Keeps the partial trips that end with the next flight.
pub fn Trail.add_flight<State: Plain>(edit self, partials: [Partial<State>]) {
  @partials.extend(partials)
  @starts.push(@partials.size)
}

// The partial trips that end with a flight are those from `start` up to `end`.
pub fn Trail.start(self, flight: Int) -> Int { @starts[flight] }
pub fn Trail.end(self, flight: Int) -> Int { @starts[flight + 1] }

pub fn Trail.state(self, at: Int) -> edit State { @partials[at].state }

pub fn Trail.route(self, last: Int) -> Route {
  var route = Route(), next: Int? = last
  while next is some(at) {
    route.push(@partials[at].step)
    next = @partials[at].parent
  }

  route.reverse()
  route
}
