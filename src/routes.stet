// The victims and landings of many routes, end to end in one list.
import ./grid { are_distinct }
import ./places { Place }

// Stands for a route that has neither victims nor landings.
pub const no_route = u32.max_value()

// Where a route's victims are among the places, and the landings that follow them.
type Span { start: u32, via: u32, end: u32 }

pub type Routes { spans: List<Span> = [], places: List<Place> = [] }
  claim @spans.size <= no_route
  // No piece is captured twice.
  claim every span in @spans {
    span.start <= span.via <= span.end <= @places.size
      and are_distinct(@places[span.start..span.via])
  }

pub fn Routes.new() -> Routes {
  var routes = Routes {}
  routes.spans.reserve(8)
  routes.places.reserve(32)
  routes
}

pub inline fn Routes.clear(edit self) {
  @spans.clear()
  @places.clear()
}

pub fn Routes.size(self) -> Size { @spans.size }

// Returns the route's index.
pub inline fn Routes.add(edit self, victims: [Place], landings: [Place]) -> u32 {
  require @size() < no_route
  proved require are_distinct(victims)
  claim result == (old self).size() and @size() == result + 1 and @taken(result) == victims
  claim every index: u32 { index == result or @taken(index) == (old self).taken(index) }

  start = u32(@places.size)
  via = store(edit @places, victims)
  end = store(edit @places, landings)
  @spans.push(Span { start, via, end })
  u32(@spans.size - 1)
}

// Returns where they end.
inline fn store(edit places: List<Place>, more: [Place]) -> u32 {
  claim places == old places + more and result == places.size

  for at in more { places.push(at) }
  u32(places.size)
}

pub inline fn Routes.victims(self, index: u32) -> [Place] {
  claim result == @taken(index)

  span = @span(index)
  @places[span.start..span.via]
}

pub inline fn Routes.via(self, index: u32) -> [Place] {
  span = @span(index)
  @places[span.via..span.end]
}

inline fn Routes.span(self, index: u32) -> Span {
  if index == no_route { Span { start: 0, via: 0, end: 0 } } else { @spans[index] }
}

pub spec fn Routes.taken(self, index: u32) -> [Place] {
  opaque

  claim are_distinct(result)
  claim if index >= @size() { result.size == 0 }

  span = @spans.get(index) else return []
  @places[span.start..span.via]
}
