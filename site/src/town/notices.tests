// The notices are audited from the records alone: when each was due, and what left each business.
import ../rules/ledger { BusinessId }
import ../testing/meddling { Meddling, meddle }
import ../testing/worlds {
  alder_farm, barley_farm, crow_farm, dove_mill, elm_mill, fen_mill, finish_recalls, looped_towns,
  world_after,
}
import ./bin { Routine }
import ./network { Road }
import ./recalls { RecallId }
import ./world { World }

// Market towns, half a minute in, with Elm Mill and each of the other two supplying one another.
fn looped_valley(routine: Routine, post: Post) -> World {
  world_after(30, looped_towns(mills: [dove_mill, fen_mill]), routine, post: post)
}

fn recall_first_on(edit world: World, road: Road) -> RecallId {
  first = world.deliveries.all.find_where(it => it.trip.road == road)
  recalls.begin(edit world, first else panic("that road has carried nothing"))
}

// A recall's first business knows at once, and any other when the first notice to it is due.
fn first_word(world: World, id: RecallId, business: BusinessId) -> Hearing? {
  recall = world.recalls[id]
  if business == world.deliveries.all[recall.delivery].trip.road.from {
    return Hearing { at: recall.began, told_by: none }
  }

  come = world.notices.all.filter(
    it => it.recall == id and it.trip.road.to == business and it.trip.due <= world.now
  )
  first = try come.min_by(it => it.trip.due)
  Hearing { at: first.trip.due, told_by: first.trip.road.from }
}

// Each business knows of a recall, and so does the ledger, neither early nor late.
fn audit_hearings(world: World, id: RecallId) {
  for business in 0..world.bins.size {
    word = first_word(world, id, business)
    expect world.recalls[id].heard.get(business) == word
    expect world.ledger.has_notice(business, world.recalls[id].root) == (word is not none)
  }
}

fn audit_departures(world: World, id: RecallId) {
  words = List.filled_by(world.bins.size, business => first_word(world, id, business))
  var departures = world.sales.map(sale => (sale.goods.lot, sale.shop, sale.at))
  departures += world.deliveries.all.map(it => (it.goods.lot, it.trip.road.from, it.trip.sent))
  for (lot, business, at) in departures {
    if not world.ledger.lineage.is_flagged_by(lot, world.recalls[id].root) { continue }
    word = words[business] else continue

    // A notice comes before its tick's trade, but a recall begins after it.
    expect at < word.at or (at == word.at and word.told_by is none)
  }
}

// A road gets one notice if it has carried flagged flour and its seller knows, and otherwise none.
// By the end of the recall, every such seller knows, and so does every buyer.
fn audit_roads(world: World, id: RecallId) {
  recall = world.recalls[id]
  var carried = Map<Road, Int>()
  for it in world.deliveries.all {
    if world.ledger.lineage.is_flagged_by(it.goods.lot, recall.root) {
      carried.get_or_insert(it.trip.road, 0) += it.goods.grams
    }
  }

  owed = carried.keys().filter(road => first_word(world, id, road.from) is not none)
  posted = world.notices.all.filter(it => it.recall == id).map(it => it.trip.road)
  expect in_order(posted) == in_order(owed)
  if recall.ended is not none {
    expect owed.size == carried.size and recall.roads == carried
    expect owed.all(road => first_word(world, id, road.to) is not none)
  }
}

fn in_order(roads: [Road]) -> List<Road> { roads.sorted_by(road => (road.from, road.to)) }

// A notice sets out once its sender's paperwork is done, and a recall isn't over until it has come.
fn audit_trips(world: World, id: RecallId) {
  recall = world.recalls[id]
  for notice in world.notices.all.filter(it => it.recall == id) {
    word = first_word(world, id, notice.trip.road.from) else panic("its sender hasn't heard")
    delay = notice.trip.sent - word.at
    if word.told_by is none {
      expect delay == 0
    } else {
      expect Post.all.any(post => recall.sent_by.has(post) and delay == post.paperwork)
    }

    expect notice.trip.sent < notice.trip.due <= (recall.ended else Int.max_value())
  }
}

fn audit(world: World) {
  for id in 0..world.recalls.size {
    audit_departures(world, id)
    audit_roads(world, id)
    audit_hearings(world, id)
    audit_trips(world, id)
  }
}

test "with three recalls running at once, each notice is heeded on the tick that it's due" {
  var world = looped_valley(:topped_up, each(Post.letter, :courier, :phone))
  for (from, to) in [(alder_farm, dove_mill), (barley_farm, elm_mill), (crow_farm, fen_mill)] {
    _ = recall_first_on(edit world, Road { from, to })
  }

  while not world.notices.under_way().is_empty() {
    world.step()
    for id in 0..3 { audit_hearings(world, id) }
  }

  finish_recalls(edit world, within: 180)
  audit(world)
  expect world.recalls.all(recall => recall.heard.size >= 10)
}

test "in a loop of mills, the road back to a mill that has heard gets its notice too" {
  (first, next) = each((dove_mill, elm_mill), (elm_mill, dove_mill))
  var world = looped_valley(:topped_up, :courier)
  id = recall_first_on(edit world, Road { from: barley_farm, to: first })
  finish_recalls(edit world, within: 180)
  expect world.recalls[id].heard[next].told_by == first
  expect world.notices.all.count(it => it.trip.road == Road { from: next, to: first }) == 1
  audit(world)
}

test "a mill that has been removed still passes its notice on, down roads that have gone" {
  var world = looped_valley(:topped_up, :courier)
  world.remove(:business(elm_mill))
  id = recall_first_on(edit world, Road { from: barley_farm, to: elm_mill })
  finish_recalls(edit world, within: 180)
  expect world.recalls[id].heard[dove_mill].told_by == elm_mill
  audit(world)
}

// Each turn recalls something too, so that recalls overlap while the network changes under them.
data Turn { recall: u8, meddling: Meddling, ticks: u8 }

test "whatever the trainee does, the right roads get notices, and nothing flagged leaves after one" (
  routine: Routine,
  post: Post,
  turns: List<Turn>,
) {
  set_time_limit(120s)
  var world = looped_valley(routine, post)
  for turn in turns {
    meddle(edit world, :recall(turn.recall))
    meddle(edit world, turn.meddling)
    world.run_for(turn.ticks / 4)
    audit(world)
  }

  finish_recalls(edit world, within: 180)
  audit(world)
}
