fn one_of_each() -> Network {
  var network = Network()
  for k, kind in Kind.all { _ = network.build(kind, vec2(110 + F32(k) * 30, 50)) }
  network
}

test "a road runs from seller to buyer, whichever end it's drawn from" {
  var network = one_of_each()
  network.join(1, 0)
  network.join(1, 3)
  expect network.roads == [Road { from: 0, to: 1 }, Road { from: 1, to: 3 }]
  expect network.join(0, 1) fails Refusal.already_joined
  expect network.join(0, 2) fails Refusal.no_trade
  expect network.join(1, 1) fails Refusal.no_trade
}

test "nothing can be built or moved onto a neighbor, into the river or off the map" {
  var network = one_of_each()
  for (at, reason) in [
    (vec2(145, 55), Refusal.by_neighbor),
    (vec2(land.river_x(30), 30), Refusal.by_river),
    (vec2(land.river_x(2), 2), Refusal.by_river),
    (vec2(-5, 30), Refusal.outside_valley),
  ] {
    expect network.refusal_to_build(at) == reason
    expect network.build(:mill, at) fails _
    network.move(0, at)
    expect network.businesses[0].at == vec2(110, 50)
  }

  network.move(0, vec2(112, 51))
  expect network.businesses[0].at == vec2(112, 51)
}

test "the usable land ends at the valley's four edges, and 8 from the water on either bank" {
  (network, water) = (Network(), vec2(land.river_x(60), 60))
  for (edge, outward, reason) in [
    (vec2(10, 60), vec2(-1, 0), Refusal.outside_valley),
    (vec2(214, 60), vec2(1, 0), Refusal.outside_valley),
    (vec2(150, 10), vec2(0, -1), Refusal.outside_valley),
    (vec2(150, 112), vec2(0, 1), Refusal.outside_valley),
    (water - vec2(10.31, 0), vec2(1, 0), Refusal.by_river),
    (water + vec2(10.31, 0), vec2(-1, 0), Refusal.by_river),
  ] {
    expect network.refusal_to_build(edge) is none
    expect network.refusal_to_build(edge + outward * 0.02) == reason
  }
}

test "a closed business loses its roads, and frees its land" {
  var network = one_of_each()
  network.join(0, 1)
  network.join(2, 3)
  network.close(1)
  expect network.roads == [Road { from: 2, to: 3 }]
  expect network.join(0, 1) fails Refusal.no_trade
  expect network.build(:shop, vec2(140, 50)) == 4
}

test "only so many businesses can be open, and no two ever share a name" {
  var network = Network()
  for k in 0..most_open {
    _ = network.build(:mill, vec2(110 + F32(k % 6) * 16, 12 + F32(k / 6) * 16))
  }

  expect network.build(:farm, vec2(20, 20)) fails Refusal.too_many
  for k in 0..10 {
    network.close(k)
    _ = network.build(:mill, network.businesses[k].at)
  }

  expect Set.of(network.businesses.map(business => business.name)).size == most_open + 10
}
