import shading { vec2 }
import ../testing/meddling { Meddling, meddle }
import ../testing/worlds { elm_mill, opening_world, world_after }
import ./clock
import ./game { Game }
import ./layouts { Layout }

fn reloaded(world: World) -> World {
  Game.of(Setup.read(Setup.of(world, :every_3).written()) else panic("it can't be read")).world
}

// All that a reload has to give back, by name and not by number.
fn described(world: World) -> List<Text> {
  businesses = world.network.businesses
  var lines: List<Text> = ["{world.post.name} {world.has_inspector}"]
  for id, it in businesses {
    if it.is_open {
      lines.push("{it.name} {it.kind.name} {it.at.x} {it.at.y} {world.bins[id].routine.name}")
    }
  }

  lines + world.network.roads.map(it => "{businesses[it.from].name} to {businesses[it.to].name}")
}

test "whatever is drawn and set between reloads, each gives it back, and no name is shared" (
  has_inspector: Bool,
  visits: [List<Meddling>; 3],
) {
  set_time_limit(240s)
  var world = opening_world()
  world.has_inspector = has_inspector
  for visit in visits {
    for meddling in visit {
      if meddling is not :recall(_) or not world.deliveries.all.is_empty() {
        meddle(edit world, meddling)
      }
    }

    left = described(world)
    world = reloaded(world)
    expect described(world) == left
    expect clock.time_of_day(world.now) == "02:54" and world.recalls.is_empty()

    businesses = world.network.businesses
    expect businesses.all(it => it.is_open)
    expect Set.of(businesses.map(it => it.name)).size == businesses.size
  }
}

test "a place comes back to the last bit, even at the very edge of the usable land" {
  var world = world_after(0, Network(), :every_6, has_inspector: true)
  for at in [vec2(10, 10), vec2(214, 112), vec2(100.0 / 3.0, 10.000001), vec2(213.99998, 50.1)] {
    _ = world.build(:shop, at, :every_6)
  }

  expect reloaded(world).network == world.network
}

test "a ready-made network that's kept opens with the same trade as when it's chosen" {
  chosen = Game(each(Layout.all), :every_2).world
  back = reloaded(chosen)
  expect back.deliveries.all == chosen.deliveries.all and back.sales == chosen.sales
  expect back.tippings == chosen.tippings and back.case == chosen.case
}

test "the trade behind a kept network was done under each bin's own setting" {
  var world = opening_world(routine: :topped_up)
  world.bins[elm_mill].routine = :every_1
  for id, store in reloaded(world).bins {
    expect store.levels.any(level => level.is_swept) == (id == elm_mill)
  }
}

// ## What the browser may hand back

const sample = `{"sites":[{"kind":"farm","name":"Alder Farm","at":{"x":110,"y":50},"routine":"every_6"},{"kind":"mill","name":"Barley Mill 2","at":{"x":135.5,"y":50},"routine":"topped_up"}],"roads":[{"from":0,"to":1}],"usual_routine":"every_6","post":"phone","has_inspector":false,"shows_rye":true,"is_drawn":true}`

test "a text that's cut off anywhere is refused" {
  expect Setup.read(sample) is not none
  for size in 0..sample.size { expect Setup.read(sample[..size]) is none }
}

test "with any one character changed, a text is refused or opens" {
  for at in 0..sample.size {
    for wrong in ["", "0", "9", "-", "e", "\"", "["] {
      found = Setup.read(sample[..at] + wrong + sample[at + 1..]) else continue
      expect Game.of(found).world.network.businesses.size == 2
    }
  }
}

test "a number that's out of all range is refused" {
  for number in ["-1", "1e39", "1e999", "9223372036854775807", "null"] {
    expect Setup.read(sample.replace("135.5", number)) is none
    expect Setup.read(sample.replace(`"to":1`, `"to":` + number)) is none
  }
}
