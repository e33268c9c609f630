import test_tabs { BrowserTab, becomes_true, css, wait }
import ../testing/controls { set_bins, slide_to, start_over_with }
import ../testing/readings { balance, grams_in, panel, recall_cells }
import ../testing/visits { catch_up, is_recall_over, open_page, tick_of }
import ../testing/worlds { crow_farm, opening_world, reported_sack }
import ../town/bin { Routine }
import ../town/clock { second }
import ../town/game { Game }
import ../town/layouts { Layout }
import ../town/notices { Post }
import ../town/recalls
import ../town/setup { Setup }
import ../town/tally { Tally }
import ../town/world { World }

with test_tabs

test "the lab's report can be acted on, and the recall is then followed to its end" {
  tab = open_page(is_playing: true)
  expect tab.texts(css("aside h2"))[..2] == ["Rye, labeled as wheat", "No recall yet"]
  expect tab.has_text(css(".lab"), "25 kg from Barley Farm to Elm Mill at 02:36")

  tab.click("Recall that sack")
  expect tab.texts(css(".recall h2")) == ["Recalling: 1 business told"]
  expect tab.texts(css(".flagged")) == ["182.1 kg flagged, 7.3 times its weight"]
  expect tab.texts(css(".recall dl div"))[..3]
    == ["Still out 182.1 kg", "On its way back 0.0 kg", "Returned 0.0 kg"]

  var world = opening_world()
  id = recalls.begin(edit world, reported_sack(world))
  world.run_for(40 * second)
  ended = world.recalls[id]
  wait(40s)
  expect tab.texts(css("aside h2"))[..2]
    == ["No news from the lab", "Recall over: {ended.heard.size} businesses told"]
  expect tab.texts(css(".recall dd")) == ["0.0 kg", "0.0 kg", "280.4 kg", "26.3 kg", "0.0 kg"]
  expect Fate.all.map(fate => ended.tally.at(fate)) == [0, 0, 280_375, 26_289, 0]
}

fn finish_first_recall(post: Str) -> BrowserTab {
  tab = open_page(is_playing: true)
  tab.click(post)
  tab.click("Recall that sack")
  expect becomes_true(60s, () => is_recall_over(tab))
  tab.click("Compare recalls")
  tab
}

test "the first recall's figures add up, in its panel and in its row" {
  tab = finish_first_recall("Courier")
  expect panel(tab)[1..] == ["306.7 kg", "0.0 kg", "0.0 kg", "280.4 kg", "26.3 kg", "0.0 kg"]
  expect tab.texts(css("tbody td"))[4..] == ["306.7 kg", "280.4 kg", "26.3 kg", "0.0 kg"]
}

test "by letter they add up too, with what was swept out" {
  tab = finish_first_recall("Letter")
  expect panel(tab)[1..] == ["398.6 kg", "0.0 kg", "0.0 kg", "219.2 kg", "178.4 kg", "1.0 kg"]
  expect tab.texts(css("tbody td"))[4..] == ["398.6 kg", "219.2 kg", "178.4 kg", "1.0 kg"]
}

test "at every moment of a recall, the weights that show add up, and each is close to the truth" {
  set_time_limit(480s)
  (tab, post, routine) =
    (open_page(is_playing: true), each(Post.all), each(Routine.every_2, Routine.topped_up))
  tab.click(post.title)
  slide_to(tab, routine)
  tab.click("Recall that sack")
  tab.click("Compare recalls")

  var world = opening_world()
  world.post = post
  for edit store in world.bins { store.routine = routine }
  id = recalls.begin(edit world, reported_sack(world))
  while world.recalls[id].ended is none {
    wait(1s)
    catch_up(tab, edit world)
    (truth, shown) = (world.recalls[id].tally, panel(tab)[1..].map(grams_in))
    expect shown[1..].sum() == shown[0] and (shown[0] - truth.total()).abs() <= 50
    for k, fate in Fate.all { expect (shown[k + 1] - truth.at(fate)).abs() < 100 }

    row = tab.texts(css("tbody td"))[4..8].map(grams_in)
    expect row == [shown[0]] + shown[3..]
    if world.recalls[id].ended is not none { expect row[1..].sum() == row[0] }
  }
}

test "the balance that's shown adds up to the gram, before, during and after a recall" {
  tab = open_page(is_playing: true)
  for _ in 0..5 {
    wait(9s)
    grams = balance(tab)
    expect grams.size == 5 and grams[..4].sum() == grams[4] and grams[4] > 1_000_000
  }

  expect balance(tab).all(grams => grams > 0)
}

test "each line of the balance has its own flour" {
  tab = open_page(is_playing: true)
  wait(26s)  // The balance is added up on each whole second.
  var world = opening_world()
  catch_up(tab, edit world)

  var in_stock = 0, going_back = 0, returned = 0, swept = 0
  for lot in world.ledger.lots {
    match lot.place {
      :at(_) | :on_road(_) => in_stock += lot.grams
      :going_back => going_back += lot.grams
      :returned => returned += lot.grams
      :thrown_out => swept += lot.grams
      :sold => {}
    }
  }

  sold = world.sales.sum(sale => Int(sale.goods.grams))
  sacks =
    world.deliveries.all.filter(it => it.trip.road.from <= crow_farm).sum(it => Int(it.goods.grams))
  expect going_back > 0 and returned > 0
  expect tab.texts(css(".balance dt"))
    == ["In bins and vans", "Sold", "Returned", "Swept out", "Harvested"]
  expect balance(tab) == [in_stock + going_back, sold, returned, swept, sacks]
}

test "after Start over the balance is the new valley's, though its harvest is the same" {
  set_time_limit(480s)
  tab = open_page()
  slide_to(tab, :topped_up)
  set_bins(tab, "Nettle Stores", :every_14)
  tab.reload()
  expect balance(tab) == [877_147, 621_737, 0, 300, 1_499_184]
  start_over_with(tab, :market_towns)
  expect balance(tab) == [874_066, 625_118, 0, 0, 1_499_184]
}

// The first van gets back at tick 1,205, and a running recall is counted at every fourth.
test "paused just as a van gets back, the panel and the balance both have it returned" {
  set_time_limit(480s)
  tab = open_page()
  tab.set_frame_rate(20)
  tab.click("Recall that sack")
  tab.click("Play")
  while tick_of(tab) < 1_205 { wait(50ms) }
  tab.click("Pause")
  expect tick_of(tab) < 1_208 and balance(tab)[2] / 100 == 742
  expect tab.texts(css(".recall dd"))[2] == "74.2 kg"
}

// ## Fresh counts

fn balance_of(world: World) -> List<Int> {
  whole = Tally.of_everything(world.ledger)
  gone = [Fate.sold, :returned, :thrown_out].map(fate => whole.at(fate))
  [whole.total() - gone.sum()] + gone + [whole.total()]
}

// Valleys that differ from a ready-made one in one shop's bin. They open at the same time and with
// the same harvest as it does, but their flour has gone elsewhere.
fn lookalikes(layout: Layout, usual: Routine) -> List<Setup> {
  ready_made = balance_of(Game(layout, usual).world)
  var found = List<Setup>()
  for id, business in layout.network().businesses {
    if business.kind != :shop { continue }
    for own in Routine.all {
      var world = World(layout.network(), usual, 0)
      world.bins[id].routine = own
      kept = Setup.of(world, usual)
      balance = balance_of(Game.of(kept).world)
      if balance.last() == ready_made.last() and balance != ready_made { found.push(kept) }
    }
  }

  found
}

test "paused or playing, Start over shows the new valley's balance, however alike the two are" {
  set_time_limit(480s)
  layout = each(Layout.market_towns, :one_big_mill, :three_chains)
  alike = lookalikes(layout, :topped_up)
  expect not alike.is_empty()
  for kept in alike {
    for is_paused in [true, false] {
      tab = open_page(kept: :setup(kept))
      if not is_paused { tab.click("Play") }
      expect balance(tab) == balance_of(Game.of(kept).world)
      start_over_with(tab, layout)
      expect balance(tab) == balance_of(Game(layout, :topped_up).world)
      tab.close()
    }
  }
}

test "wherever a recall is paused, the panel, its row and the balance are counted from the ledger" {
  set_time_limit(480s)
  tab = open_page()
  tab.click("Recall that sack")
  var world = opening_world()
  id = recalls.begin(edit world, reported_sack(world))
  var were_between_counts = 0
  while world.recalls[id].ended is none {
    tab.click("Play")
    wait(1750ms)
    tab.click("Pause")
    catch_up(tab, edit world)
    truth = Figures.of(Tally.of(world.ledger, world.recalls[id].root))
    if truth != Figures.of(world.recalls[id].tally) { were_between_counts += 1 }
    weights = ([truth.flagged] + Fate.all.map(fate => truth.at(fate))).map(words.figure)
    expect panel(tab)[1..] == weights and balance(tab) == balance_of(world)
    expect recall_cells(tab)[4..] == [weights[0]] + weights[3..]
  }

  expect were_between_counts > 0
}
