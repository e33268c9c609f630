import ../testing/meddling { Meddling, meddle }
import ../testing/worlds { market_towns, opening_world, setup_of }
import ./bin { Routine }
import ./figures { Figures }
import ./layouts { Layout }
import ./tally { Fate }

// The flagged weight and its five parts, in tenths of a kilogram.
fn weights(tried: Trial) -> List<Int> {
  rounded = Figures.of(tried.tally)
  [rounded.flagged] + Fate.all.map(fate => rounded.at(fate))
}

test "the first trial in the market towns is the recall that a first visit offers" {
  kept = setup_of(market_towns())
  tried = Trial.of(kept, Trade.of(kept).sacks[0], :short)
  expect weights(tried) == [3_067, 0, 0, 2_804, 263, 0]

  var real = Game.of(kept)
  expect real.world.case.reported_sack() == tried.sack.id
  id = real.recall(tried.sack.id)
  for _ in 0..40 * second { real.step() }
  expect real.world.recalls[id].tally == tried.tally
  expect real.world.recalls[id].heard.size == tried.told
}

test "the seventh begins as the clock turns to 03:00, and is over at 03:25" {
  kept = setup_of(market_towns())
  sack = Trade.of(kept).sacks[6]
  expect clock.time_of_day(sack.delivery.trip.sent) == "02:42"
  expect opening(kept, sack, :long).world.now == 102 * second

  var played = opening(kept, sack, :short)
  expect played.world.now == 60 * second
  while not is_over(played) { played.step() }
  expect clock.time_of_day(played.world.now) == "03:25"

  tried = Trial.of(kept, sack, :short)
  expect tried.told == 9 and weights(tried) == [4_050, 0, 0, 3_019, 1_021, 10]
}

// The real game has rye in it, but none of its trade depends on that.
test "sacks and sales are those of a reload in which nothing is recalled" (
  layout: Layout,
  routine: Routine,
) {
  set_time_limit(120s)
  kept = setup_of(layout.network(), routine: routine)
  var real = Game.of(Setup { ..kept, has_inspector: false })
  while clock.time_of_day(real.world.now) != "05:10" { real.step() }

  vans = real.world.deliveries.all
  sent = List.filled_by(vans.size, id => id).filter(id => {
    time = clock.time_of_day(vans[id].trip.sent)
    kept.sites[vans[id].trip.road.from].kind == :farm and "02:36" <= time <= "04:35"
  })

  sold = real.world.sales.filter(sale => "03:00" <= clock.time_of_day(sale.at) <= "04:59")
  trade = Trade.of(kept)
  expect trade.sacks.map(sack => Int(sack.id)) == sent[..min(sent.size, 30)]
  expect trade.sacks.all(sack => sack.delivery.trip == vans[sack.id].trip)
  expect trade.sold == sold.sum(sale => Int(sale.goods.grams))
}

test "a trial has no rye, no other recall and no new season, however long it goes on" {
  kept = setup_of(market_towns(), routine: :topped_up, post: :letter)
  var played = opening(kept, Trade.of(kept).sacks[29], :long)
  for _ in 0..200 * second { played.step() }
  expect is_over(played) and played.world.recalls.size == 1
  expect played.world.deliveries.all.all(van => van.goods.rye == 0.0)
  expect not World { ..played.world, most_lots: 1 }.needs_new_book()
}

test "on any network, a trial ends just as that recall does after a reload" (
  routine: Routine,
  meddlings: [Meddling; 8],
  wait: Wait,
  pick: u8,
) {
  set_time_limit(240s)
  var drawn = opening_world(routine: routine)
  for meddling in meddlings { meddle(edit drawn, meddling) }
  kept = Setup { ..Setup.of(drawn, routine), has_inspector: false }
  sack = Trade.of(kept).sacks.get(Int(pick) % 30) else return
  minutes = if wait == :short { 18 } else { 60 }
  start = clock.time_of_day(sack.delivery.trip.sent + minutes * second)

  var real = Game.of(kept)
  while clock.time_of_day(real.world.now) != start { real.step() }
  id = real.recall(sack.id)
  while real.world.recalls[id].ended is none { real.step() }
  ended = real.world.recalls[id]
  expect Trial.of(kept, sack, wait) == Trial { sack, told: ended.heard.size, tally: ended.tally }
}
