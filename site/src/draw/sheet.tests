// The chart has to show every record that falls within its time.
import ../testing/meddling { Meddling, meddle }
import ../testing/worlds { dove_mill, gorse_bakery, world_after }
import ../town/bin { Routine }
import ../town/layouts { Layout }
import ../town/recalls

const desktop = vec2(990, 270)

fn sheet_now(world: World) -> Sheet { Sheet.of(world, desktop, clock.seconds(world.now)) }

test "the chart still has its deliveries and its times after running all night" {
  var world = World {
    ..world_after(0, Layout.three_chains.network(), :every_6),
    now: 14 * 3600 * second,
  }

  world.run_for(60 * second)
  expect sheet_now(world).deliveries(world).size == world.deliveries.all.size > 100
  expect sheet_now(world).marks().size == 7
}

test "a sack that has waited for minutes in a yard keeps its thread" {
  var world = world_after(0, Layout.three_chains.network(), :every_1)
  world.remove(:business(gorse_bakery))
  world.run_for(180 * second)
  expect sheet_now(world).deliveries(world).has(world.bins[dove_mill].yard[0])
}

test "a mill that was removed long ago gets its lane back while it passes a notice on" {
  var world = world_after(30, Layout.three_chains.network(), :every_6)
  world.remove(:business(dove_mill))
  world.run_for(90 * second)
  expect not sheet_now(world).lanes.has(dove_mill)
  _ = recalls.begin(edit world, 0)
  world.run_for(10 * second)
  expect world.recalls[0].heard.has(dove_mill) and sheet_now(world).lanes.has(dove_mill)
}

test "a removed mill keeps its lane while its flour is spared, however long that had lain there" {
  var world = world_after(0, Layout.three_chains.network(), :topped_up)
  world.remove(:business(gorse_bakery))
  world.run_for(180 * second)
  world.remove(:business(dove_mill))
  world.run_for(10 * second)
  expect world.bins[dove_mill].contents() is not none and sheet_now(world).lanes.has(dove_mill)
}

// Whether some of the stretch between two times is between the chart's margins.
fn is_between_margins(sheet: Sheet, from: Tick, to: Tick) -> Bool {
  sheet.x(to) > left_margin + 1 and sheet.x(from) < sheet.right()
}

fn audit(sheet: Sheet, world: World) {
  shown = Set.of(sheet.deliveries(world))
  for id, van in world.deliveries.all {
    if is_between_margins(sheet, van.trip.sent, van.settled else world.now) {
      expect shown.has(id) and sheet.thread_of(world, id) is not none
    }
  }

  (notices, returns, sales) = (sheet.notices(world), sheet.returns(world), sheet.sales(world))
  expect world.notices.all.all(
    it => notices.has(it) or not is_between_margins(sheet, it.trip.sent, it.trip.due)
  )
  expect world.returns.all.all(
    it => returns.has(it) or not is_between_margins(sheet, it.trip.sent, it.trip.due)
  )
  expect world.sales.all(it => sales.has(it) or not is_between_margins(sheet, it.at, it.at))

  for trip in world.notices.all.map(it => it.trip) + world.returns.all.map(it => it.trip) {
    if is_between_margins(sheet, trip.sent, trip.due) {
      expect sheet.lanes.has(trip.road.from) and sheet.lanes.has(trip.road.to)
    }
  }

  for id, bin in world.bins {
    for k, level in bin.levels {
      end = bin.levels.get(k + 1)?.since else world.now
      if level.goods is not none and is_between_margins(sheet, level.since, end) {
        expect sheet.lanes.has(id)
      }
    }
  }

  expect sheet.marks().size >= 2
  expect sheet.marks().all(mark => left_margin < sheet.x(mark) < sheet.right() + 1)
}

data Turn { meddling: Meddling, seconds: u8, recall: u8? }

test "whatever the trainee does, the chart has every record in its time, however late that is" (
  routine: Routine,
  idle_hours: u8,
  is_phone: Bool,
  turns: List<Turn>,
) {
  set_time_limit(120s)
  start = Int(idle_hours) % 48 * 3600 * second
  var world = World { ..world_after(0, Layout.three_chains.network(), routine), now: start }
  world.run_for(30 * second)
  for turn in turns[..min(turns.size, 6)] {
    meddle(edit world, turn.meddling)
    world.run_for(Int(turn.seconds) / 2 * second)
    if turn.recall is some(back) { meddle(edit world, :recall(back)) }
  }

  world.run_for(20 * second)
  window = if is_phone { vec2(390, 270) } else { desktop }
  for until in start + 30 * second..=world.now by 20 * second {
    audit(Sheet.of(world, window, clock.seconds(until)), world)
  }
}
