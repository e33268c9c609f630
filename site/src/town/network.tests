fn one_of_each() -> Network {
  var network = Network()
  for k, kind in Kind.all { _ = network.build(kind, vec2(110 + F32(k) * 30, 50)) }
  network
}

test "a road runs from seller to buyer, whichever end it's drawn from" {
  var network = one_of_each()
  network.join(1, 0)
  network.join(1, 3)
  expect network.roads == [Road { from: 0, to: 1 }, Road { from: 1, to: 3 }]
  expect network.join(0, 1) fails Refusal.already_joined
  expect network.join(0, 2) fails Refusal.no_trade
  expect network.join(1, 1) fails Refusal.no_trade
}

test "nothing can be built or moved onto a neighbor, into the river or off the map" {
  var network = one_of_each()
  for (at, reason) in [
    (vec2(145, 55), Refusal.by_neighbor),
    (vec2(land.river_x(30), 30), Refusal.by_river),
    (vec2(land.river_x(2), 2), Refusal.by_river),
    (vec2(-5, 30), Refusal.outside_valley),
  ] {
    expect network.refusal_to_build(at) == reason
    expect network.build(:mill, at) fails _
    network.move(0, at)
    expect network.businesses[0].at == vec2(110, 50)
  }

  network.move(0, vec2(112, 51))
  expect network.businesses[0].at == vec2(112, 51)
}

test "the usable land ends at the valley's four edges, and 8 from the water on either bank" {
  (network, water) = (Network(), vec2(land.river_x(60), 60))
  for (edge, outward, reason) in [
    (vec2(10, 60), vec2(-1, 0), Refusal.outside_valley),
    (vec2(214, 60), vec2(1, 0), Refusal.outside_valley),
    (vec2(150, 10), vec2(0, -1), Refusal.outside_valley),
    (vec2(150, 112), vec2(0, 1), Refusal.outside_valley),
    (water - vec2(10.31, 0), vec2(1, 0), Refusal.by_river),
    (water + vec2(10.31, 0), vec2(-1, 0), Refusal.by_river),
  ] {
    expect network.refusal_to_build(edge) is none
    expect network.refusal_to_build(edge + outward * 0.02) == reason
  }
}

test "a closed business loses its roads, and frees its land" {
  var network = one_of_each()
  network.join(0, 1)
  network.join(2, 3)
  network.remove(:business(1))
  expect network.roads == [Road { from: 2, to: 3 }]
  expect network.join(0, 1) fails Refusal.no_trade
  expect network.build(:shop, vec2(140, 50)) == 4
}

test "only so many businesses can be open, and no two ever share a name" {
  var network = Network()
  for k in 0..most_open {
    _ = network.build(:mill, vec2(110 + F32(k % 6) * 16, 12 + F32(k / 6) * 16))
  }

  expect network.build(:farm, vec2(20, 20)) fails Refusal.too_many
  for k in 0..10 {
    network.remove(:business(k))
    _ = network.build(:mill, network.businesses[k].at)
  }

  expect Set.of(network.businesses.map(business => business.name)).size == most_open + 10
}

// ## Restoring

test "a restored network passes over the names that are in use" {
  var network = Network.restored(one_of_each().businesses[1..], []) else panic("it was refused")
  _ = network.build(:shop, vec2(20, 20))
  _ = network.build(:shop, vec2(20, 40))
  expect network.businesses.map(business => business.name)
    == ["Barley Mill", "Crow Bakery", "Dove Stores", "Elm Stores", "Fen Stores"]
}

fn can_restore(name: Str, at: Vec2) -> Bool {
  Network.restored(one_of_each().businesses + [Business { kind: :mill, name, at }], []) is not none
}

test "a business is restored only with a name and a place that it could have had" {
  for name in ["Alder Mill", "Finch Mill 2", "Barley Mill 310"] {
    expect can_restore(name, vec2(20, 20))
  }

  for name in ["Barley Mill", "", "Elm", "Elm Farm", "Oak Mill", "Elm Mill 1", "Elm Mill 02"] {
    expect not can_restore(name, vec2(20, 20))
  }

  for at in [vec2(145, 55), vec2(land.river_x(30), 30), vec2(-5, 30), vec2(3e38, -3e38)] {
    expect not can_restore("Alder Mill", at)
  }
}

fn can_restore_roads(ends: [(Size, Size)]) -> Bool {
  roads = ends.map(((from, to)) => Road { from, to })
  Network.restored(one_of_each().businesses, roads) is not none
}

test "a road is restored only once, from a seller to its buyer" {
  expect can_restore_roads([(0, 1), (1, 2), (1, 3), (2, 3)])
  for ends in [(0, 3), (1, 0), (1, 1), (1, 4), (4, 1), (0, 1)] {
    expect not can_restore_roads([(0, 1), ends])
  }
}
