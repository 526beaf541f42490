// The street grid. Junctions are numbered like words on a page, and there's a shop at each end of
// every street, numbered clockwise from the top left.
import json { Json }
import random { Rng }
import ./signal { Street }
import ./trip { Stop, Trip }

// `candor` is the chance that a courier complains of a wait.
pub table District | label: Str | columns: Size | rows: Size | most_stops: Size | candor: F64 {
  village          | "Old Town" | 2             | 2          | 3                | 0.6
  market           | "Market"   | 3             | 2          | 4                | 0.5
  midtown          | "Midtown"  | 3             | 3          | 4                | 0.4
  downtown         | "Downtown" | 4             | 4          | 5                | 0.35
}

pub District is Json

// Shops are just outside the grid, as in column -1.
pub data Spot { column: Int, row: Int }

pub fn District.junction_count(self) -> Size { @columns * @rows }

pub fn District.junctions(self) -> List<Spot> {
  List.filled_by(@junction_count(), at => Spot { column: at % @columns, row: at / @columns })
}

pub fn District.shops(self) -> List<Spot> {
  north = List.filled_by(@columns, column => Spot { column, row: -1 })
  east = List.filled_by(@rows, row => Spot { column: @columns, row })
  south = List.filled_by(@columns, column => Spot { column, row: @rows })
  west = List.filled_by(@rows, row => Spot { column: -1, row })
  north + east + south.reversed() + west.reversed()
}

// Every place that the courier passes, from shop to shop.
pub fn District.route_of(self, trip: Trip) -> List<Spot> {
  (shops, junctions) = (@shops(), @junctions())
  [shops[trip.origin]]
    + trip.stops.map(stop => junctions[stop.junction])
    + [shops[trip.destination]]
}

pub fn Spot.is_beside(self, other: Spot) -> Bool {
  (@column - other.column).abs() + (@row - other.row).abs() == 1
}

pub data Route { origin: Size, stops: List<Stop>, destination: Size }

// A walk from one shop to another that passes no junction twice.
pub fn District.random_route(self, edit rng: Rng) -> Route {
  loop {
    if @wander(edit rng) is some(route) { return route }
  }
}

// This is none if the walk goes on too long, gets boxed in or only goes next door.
fn District.wander(self, edit rng: Rng) -> Route? {
  (shops, junctions) = (@shops(), @junctions())
  places = junctions + shops
  origin = rng.below(shops.size)
  var walked: List<Spot> = [shops[origin]], stops = List<Stop>()
  while stops.size <= @most_stops {
    here = walked[stops.size]
    next = try rng.choice(places.filter(spot => spot.is_beside(here) and not walked.has(spot)))
    if shops.find(next) is some(destination) {
      return if stops.is_empty() { none } else { Route { origin, stops, destination } }
    }

    street: Street = if next.row == here.row { :east_west } else { :north_south }
    stops.push(Stop { junction: try junctions.find(next), street })
    walked.push(next)
  }

  none
}
