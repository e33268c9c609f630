import ./bin { Routine }
import ./clock { second }
import ./layouts { Layout }
import ./recalls

test "a preview shows just what the recall then flags" (routine: Routine, pick: u8) {
  var valley = World(Layout.market_towns.network(), routine, 1)
  valley.run_for(40 * second)
  delivery = Int(pick) % valley.deliveries.all.size
  preview = Preview.of(valley, delivery)
  id = recalls.begin(edit valley, delivery)
  expect valley.recalls[id].tally.total() == preview.grams
  for lot in 0..valley.ledger.lots.size {
    expect preview.lots.has(lot) == valley.ledger.lineage.is_suspect(lot)
  }
}
