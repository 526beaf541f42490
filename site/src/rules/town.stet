// The street grid. Junctions are numbered like words on a page, and there's a shop at each end of
// every street, numbered clockwise from the top left.
import json { Json }
import random { Rng }
import ./signal { Street }
import ./trip { Stop, Trip, never_returns }

// `candor` is the chance that a courier complains of a wait.
pub table District | label: Str | columns: Size | rows: Size | most_stops: Size | candor: F64 {
  village          | "Old Town" | 2             | 2          | 3                | 0.6
  market           | "Market"   | 3             | 2          | 4                | 0.5
  midtown          | "Midtown"  | 3             | 3          | 4                | 0.4
  downtown         | "Downtown" | 4             | 4          | 5                | 0.35
}

pub District is Json

// Shops are just outside the grid, as in column -1.
pub data Spot { column: Int, row: Int }

pub fn District.junction_count(self) -> Size { @columns * @rows }

pub fn District.junctions(self) -> List<Spot> {
  List.filled_by(@junction_count(), at => Spot { column: at % @columns, row: at / @columns })
}

pub fn District.shops(self) -> List<Spot> {
  north = List.filled_by(@columns, column => Spot { column, row: -1 })
  east = List.filled_by(@rows, row => Spot { column: @columns, row })
  south = List.filled_by(@columns, column => Spot { column, row: @rows })
  west = List.filled_by(@rows, row => Spot { column: -1, row })
  north + east + south.reversed() + west.reversed()
}

// Every place that the courier passes, from shop to shop.
pub fn District.route_of(self, trip: Trip) -> List<Spot> {
  (shops, junctions) = (@shops(), @junctions())
  [shops[trip.origin]]
    + trip.stops.map(stop => junctions[stop.junction])
    + [shops[trip.destination]]
}

pub fn Spot.is_beside(self, other: Spot) -> Bool {
  (@column - other.column).abs() + (@row - other.row).abs() == 1
}

pub data Route { origin: Size, stops: List<Stop>, destination: Size }

// The route goes from shop to shop a block at a time, and each stop names the street that leads in.
pub spec fn District.follows_streets(self, origin: Size, stops: [Stop], destination: Size) -> Bool {
  (shops, junctions) = (@shops(), @junctions())
  origin < shops.size
    and destination < shops.size
    and 1 <= stops.size <= @most_stops
    and (every stop in stops { stop.junction < junctions.size })
    and is_block(shops[origin], junctions[stops[0].junction], stops[0].street)
    and (every at in 1..stops.size {
      is_block(junctions[stops[at - 1].junction], junctions[stops[at].junction], stops[at].street)
    })
    and Street.all.any(
      street => is_block(junctions[stops[stops.size - 1].junction], shops[destination], street)
    )
}

spec fn is_block(from: Spot, to: Spot, street: Street) -> Bool {
  match street {
    :east_west => to.row == from.row and (to.column - from.column).abs() == 1
    :north_south => to.column == from.column and (to.row - from.row).abs() == 1
  }
}

// A walk from one shop to another that passes no junction twice.
pub fn District.random_route(self, edit rng: Rng) -> Route {
  claim @follows_streets(result.origin, result.stops, result.destination)
  claim never_returns(result.stops)

  loop {
    if @wander(edit rng) is some(route) { return route }
  }
}

// This is none if the walk goes on too long, gets boxed in or only goes next door.
fn District.wander(self, edit rng: Rng) -> Route? {
  claim if result is some(route) {
    @follows_streets(route.origin, route.stops, route.destination) and never_returns(route.stops)
  }

  (shops, junctions) = (@shops(), @junctions())
  places = junctions + shops
  origin = rng.below(shops.size)
  var walked: List<Spot> = [shops[origin]], stops = List<Stop>()
  while stops.size <= @most_stops {
    invariant walked.size == stops.size + 1 and walked[0] == shops[origin]
    invariant every at, stop in stops {
      stop.junction < junctions.size
        and walked[at + 1] == junctions[stop.junction]
        and is_block(walked[at], walked[at + 1], stop.street)
    }

    invariant never_returns(stops)

    here = walked[stops.size]
    next = try rng.choice(places.filter(spot => spot.is_beside(here) and not walked.has(spot)))
    if shops.find(next) is some(destination) {
      return if stops.is_empty() { none } else { Route { origin, stops, destination } }
    }

    street: Street = if next.row == here.row { :east_west } else { :north_south }
    stops.push(Stop { junction: try junctions.find(next), street })
    walked.push(next)
  }

  none
}
