// Networks to start from.
import shading { vec2 }
import ./network { Kind, Network }

pub table Layout | title: Str {
  market_towns   | "Market towns"
  one_big_mill   | "One blending mill"
  three_chains   | "Three separate chains"
  empty          | "Empty land"
}

pub fn Layout.network(self) -> Network {
  match self {
    :market_towns => market_towns()
    :one_big_mill => one_big_mill()
    :three_chains => three_chains()
    :empty => Network()
  }
}

fn market_towns() -> Network {
  network_of(
    farms: [(17, 26), (14, 62), (20, 98)],
    mills: [(64, 22), (60, 60), (63, 97)],
    bakeries: [(124, 17), (130, 46), (122, 75), (128, 104)],
    shops: [(180, 15), (190, 38), (181, 61), (191, 84), (179, 106)],
    roads: [
      (0, 3), (0, 4), (1, 4), (1, 3), (2, 5), (1, 5),
      (3, 6), (3, 7), (4, 7), (4, 8), (4, 6), (5, 8), (5, 9),
      (6, 10), (6, 11), (7, 11), (7, 12), (8, 12), (8, 13), (9, 13), (9, 14),
    ],
  )
}

fn one_big_mill() -> Network {
  network_of(
    farms: [(15, 26), (13, 62), (17, 98)],
    mills: [(58, 40), (56, 84), (106, 62)],
    bakeries: [(146, 30), (148, 92)],
    shops: [(188, 16), (191, 46), (190, 77), (187, 106)],
    roads: [
      (0, 3), (1, 3), (1, 4), (2, 4), (3, 5), (4, 5), (5, 6), (5, 7),
      (6, 8), (6, 9), (7, 10), (7, 11),
    ],
  )
}

fn three_chains() -> Network {
  network_of(
    farms: [(17, 28), (14, 58), (19, 100)],
    mills: [(64, 20), (60, 65), (62, 94)],
    bakeries: [(126, 27), (122, 57), (128, 101)],
    shops: [(184, 19), (188, 63), (183, 96)],
    roads: [(0, 3), (1, 4), (2, 5), (3, 6), (4, 7), (5, 8), (6, 9), (7, 10), (8, 11)],
  )
}

// Businesses are numbered in the order that they're listed, and roads join those numbers.
fn network_of(
  farms: [(Int, Int)] = [],
  mills: [(Int, Int)] = [],
  bakeries: [(Int, Int)] = [],
  shops: [(Int, Int)] = [],
  roads: [(Size, Size)] = [],
) -> Network {
  var drawn = Network()
  build_all(edit drawn, :farm, farms)
  build_all(edit drawn, :mill, mills)
  build_all(edit drawn, :bakery, bakeries)
  build_all(edit drawn, :shop, shops)
  for (from, to) in roads {
    drawn.join(from, to) catch _ { panic("a layout has a bad road") }
  }

  drawn
}

fn build_all(edit drawn: Network, kind: Kind, places: [(Int, Int)]) {
  for (x, y) in places {
    _ = drawn.build(kind, vec2(F32(x), F32(y))) catch _ { panic("a layout is too crowded") }
  }
}

test "every business in a layout is on a road" (layout: Layout) {
  drawn = layout.network()
  for id in 0..drawn.businesses.size {
    expect drawn.roads.any(road => road.from == id or road.to == id)
  }
}
