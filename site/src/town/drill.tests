import shading { vec2 }
import ../testing/worlds {
  alder_farm, crowded_valley, dove_mill, elm_mill, fen_mill, market_towns, setup_of,
}
import ./layouts { Layout }
import ./network { Network }

fn drill_of(kept: Setup, wait: Wait = :short) -> Drill {
  var rehearsal = Rehearsal(kept, wait), before = 0
  while rehearsal.advance() {
    expect before <= rehearsal.progress() <= 100
    before = rehearsal.progress()
  }

  expect before == 100
  rehearsal.drill
}

// The trials, the average flagged, the most flagged, the average sold and the sales an hour.
fn figures_of(row: Row) -> (Int, Int, Int, Int, Int) {
  it = row.summary() else panic("it has no trials")
  (row.trials.size, it.average_flagged, it.most_flagged, it.average_sold, row.sales_an_hour())
}

const market_rows: List<(Int, Int, Int, Int, Int)> = [
  (30, 251, 255, 0, 6_219),
  (30, 425, 702, 0, 8_272),
  (30, 702, 1_160, 1, 9_073),
  (30, 1_358, 2_400, 169, 9_651),
  (30, 2_197, 4_050, 346, 10_016),
  (30, 2_573, 4_559, 486, 10_387),
  (30, 3_064, 4_280, 773, 10_817),
  (30, 4_124, 5_475, 1_203, 11_244),
]

test "the market towns have eight rows of 30 trials, and their own setting is marked" {
  set_time_limit(480s)
  drill = drill_of(setup_of(market_towns()))
  expect drill.rows.map(figures_of) == market_rows
  expect drill.rows.map(row => row.setting) == Routine.all.map(it => Setting.all_bins(it))
  expect drill.marked == :all_bins(:every_6)
}

test "emptying just the mills more often halves a recall, and loses no sales" {
  set_time_limit(480s)
  var kept = setup_of(market_towns())
  for mill in [dove_mill, elm_mill, fen_mill] { kept.sites[mill].routine = :every_2 }
  drill = drill_of(kept)
  expect drill.marked == :as_set and drill.rows[0].setting == :as_set
  expect drill.rows.map(figures_of) == [(30, 990, 2_297, 86, 10_069)] + market_rows
}

// Works out just one row of a drill.
fn row_of(kept: Setup, routine: Routine, wait: Wait = :short) -> Row {
  under = kept.with_all_bins(routine)
  trade = Trade.of(under)
  trials = trade.sacks.map(sack => Trial.of(under, sack, wait))
  Row { setting: :all_bins(routine), sold: trade.sold, trials }
}

test "the wait, the way that notices go and the network each change a row" {
  set_time_limit(480s)
  var towns = market_towns()
  kept = setup_of(towns)
  expect figures_of(row_of(kept, :every_6, wait: :long)) == (30, 4_875, 6_308, 4_408, 10_016)
  expect figures_of(row_of(Setup { ..kept, post: :phone }, :every_6))
    == (30, 1_722, 3_067, 26, 10_016)

  towns.remove(:business(elm_mill))
  expect figures_of(row_of(setup_of(towns), :every_6)) == (30, 2_060, 2_377, 733, 10_050)
  expect figures_of(row_of(setup_of(Layout.one_big_mill.network()), :every_1))
    == (23, 250, 255, 0, 2_133)
}

test "empty land sends no sacks, and nor does a farm whose mill is full by 02:36" {
  var pair = Network()
  pair.join(pair.build(:farm, vec2(20, 50)), pair.build(:mill, vec2(60, 50)))
  for drawn in [Network(), pair] {
    drill = drill_of(setup_of(drawn))
    expect drill.rows.size == 8 and drill.marked == :all_bins(:every_6)
    expect drill.rows.all(row => row.summary() is none and row.sales_an_hour() == 0)
  }
}

test "a farm's setting doesn't count as a bin's, and with no bins the one for new bins is marked" {
  var towns = setup_of(market_towns())
  towns.sites[alder_farm].routine = :every_1
  expect Rehearsal(towns, :short).drill.marked == :all_bins(:every_6)
  expect Rehearsal(Setup { ..setup_of(Network()), usual_routine: :every_3 }, :short).drill.marked
    == :all_bins(:every_3)
}

test "in the most crowded valley, every trial ends with nothing still out" {
  set_time_limit(480s)
  kept = setup_of(crowded_valley(), post: :letter)
  expect kept.roads.size == 348
  trials = drill_of(kept, wait: :long).rows.flat_map(row => row.trials)
  expect trials.size == 240 and trials.all(tried => tried.tally.is_settled())
}
