import ../testing/worlds { market_towns, world_after }
import ./bin { Routine }
import ./recalls

test "a preview shows just what the recall then flags" (routine: Routine, pick: u8) {
  var valley = world_after(40, market_towns(), routine, has_inspector: true)
  delivery = Int(pick) % valley.deliveries.all.size
  preview = Preview.of(valley, delivery)
  id = recalls.begin(edit valley, delivery)
  expect valley.recalls[id].tally.total() == preview.grams
  for lot in 0..valley.ledger.lots.size {
    expect preview.lots.has(lot) == valley.ledger.lineage.is_suspect(lot)
  }
}
