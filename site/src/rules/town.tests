test "shops go clockwise round the grid" {
  spots = District.village.shops().map(spot => (spot.column, spot.row))
  expect spots == [(0, -1), (1, -1), (2, 0), (2, 1), (1, 2), (0, 2), (-1, 1), (-1, 0)]
}

expect District.market.junctions()[3] == Spot { column: 0, row: 1 }

test "a route goes a block at a time, and never comes back" (district: District, seed: u32) {
  var rng = random.new(seed)
  Route { origin, stops, destination } = district.random_route(edit rng)
  spots = district.route_of(Trip { departure: 0, arrival: 0, stops, origin, destination })
  expect 1 <= stops.size <= district.most_stops
  expect Set.of(spots).size == spots.size
  for at in 1..spots.size { expect spots[at].is_beside(spots[at - 1]) }
  for at, stop in stops {
    expect (stop.street == :north_south) == (spots[at].column == spots[at + 1].column)
  }
}
