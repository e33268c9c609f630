// The networks and worlds that tests start from, and the names of what's in them.
import shading { Vec2, vec2 }
import ../town/bin { Routine }
import ../town/clock { second }
import ../town/game { Game }
import ../town/goods { DeliveryId }
import ../town/layouts { Layout }
import ../town/network { Kind, Network, Road }
import ../town/notices { Post }
import ../town/setup { Setup }
import ../town/world { World }

// ## Networks

// The businesses of the market towns. The three chains have the same ones, up to Ivy Bakery.
pub const alder_farm = 0
pub const barley_farm = 1
pub const crow_farm = 2
pub const dove_mill = 3
pub const elm_mill = 4
pub const fen_mill = 5
pub const gorse_bakery = 6
pub const heron_bakery = 7
pub const ivy_bakery = 8
pub const juniper_bakery = 9
pub const kiln_stores = 10
pub const moss_stores = 12
pub const nettle_stores = 13
pub const otter_stores = 14

pub fn market_towns() -> Network { Layout.market_towns.network() }

// Where one of the market towns' businesses stands.
pub fn door_of(business: Size) -> Vec2 { market_towns().businesses[business].at }

// A place on one of their roads, which is clear of its ends.
pub fn along_road(from: Size, to: Size, progress: F32 = 0.6) -> Vec2 {
  market_towns().course(Road { from, to }).at(progress)
}

// The market towns, where Elm Mill and each of these mills supply one another.
pub fn looped_towns(mills: [Size] = [dove_mill]) -> Network {
  var looped = market_towns()
  for mill in mills {
    looped.join(mill, elm_mill)
    looped.join(elm_mill, mill)
  }

  looped
}

// 6 farms, 12 mills, 4 bakeries and 6 shops, with every road that can be drawn.
pub fn crowded_valley() -> Network {
  var drawn = Network()
  for (kind, count, x) in [
    (Kind.farm, 6, 14),
    (:mill, 6, 40),
    (:mill, 6, 64),
    (:bakery, 4, 140),
    (:shop, 6, 205),
  ] {
    for k in 0..count { _ = drawn.build(kind, vec2(F32(x), F32(12 + k * 19))) }
  }

  for from in 0..28 {
    for to in 0..28 {
      drawn.join(from, to) catch _ {}
    }
  }

  drawn
}

// ## Worlds

// A world that has traded for some seconds. With no inspector, a test's own recalls are its only
// ones.
pub fn world_after(
  seconds: Int,
  drawn: Network,
  routine: Routine,
  post: Post = :courier,
  has_inspector: Bool = false,
) -> World {
  var world = World { ..World(drawn, routine, 1), post, has_inspector }
  world.run_for(seconds * second)
  world
}

// The very world that the page opens on, at 02:54. Its trade has the game's own luck, so it isn't
// one that `world_after` gives.
pub fn opening_world(routine: Routine = :every_6) -> World { Game(:market_towns, routine).world }

// What the browser would keep of a network, with both switches on.
pub fn setup_of(drawn: Network, routine: Routine = :every_6, post: Post = :courier) -> Setup {
  Setup.of(world_after(0, drawn, routine, post: post, has_inspector: true), routine)
}

pub fn reported_sack(world: World) -> DeliveryId {
  world.case.reported_sack() else panic("the lab has reported nothing")
}

// Runs until every recall is over, which has to be within this many seconds.
pub fn finish_recalls(edit world: World, within: Int) {
  for _ in 0..within {
    if world.recalls.any(recall => recall.ended is none) { world.run_for(second) }
  }

  expect world.recalls.all(recall => recall.ended is not none)
}
