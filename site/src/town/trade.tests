import ../testing/worlds { elm_mill, market_towns, world_after }
import ./bin { Routine }
import ./clock { second }
import ./layouts { Layout }

fn grams_sold(valley: World) -> Int { valley.sales.sum(sale => Int(sale.goods.grams)) }

fn grams_swept(valley: World) -> Int {
  valley.ledger.lots.filter(lot => lot.place == :thrown_out).sum(lot => Int(lot.grams))
}

test "every shop of every layout keeps selling" (layout: Layout, routine: Routine) {
  valley = world_after(90, layout.network(), routine)
  lately = valley.sales.filter(sale => sale.at > 60 * second)
  for id, business in valley.network.businesses {
    expect lately.any(sale => sale.shop == id) == (business.kind == :shop)
  }
}

test "a bin is swept after just as many deliveries as its routine says" (routine: Routine) {
  valley = world_after(150, market_towns(), routine)
  var since_sweeping = 0, sweepings = 0, grams = 0
  for level in valley.bins[elm_mill].levels {
    if level.is_swept {
      expect routine.deliveries == since_sweeping
      (since_sweeping, sweepings) = (0, sweepings + 1)
    }

    if (level.goods?.grams else 0) > grams { since_sweeping += 1 }
    grams = level.goods?.grams else 0
  }

  expect (sweepings == 0) == (routine == :topped_up)
}

test "emptying the bins often costs flour and sales" {
  (careful, careless) =
    (world_after(120, market_towns(), :every_1), world_after(120, market_towns(), :topped_up))
  expect grams_sold(careful) < grams_sold(careless) * 9 / 10
  expect grams_swept(careful) > 50_000 and grams_swept(careless) == 0
}

test "a bin that has had more deliveries than its new routine allows is swept before the next" {
  var valley = world_after(60, market_towns(), :topped_up)
  (seen, lot) = (valley.bins[elm_mill].levels.size, valley.bins[elm_mill].contents()?.lot)
  valley.bins[elm_mill].routine = :every_2
  valley.run_for(40 * second)
  next = valley.bins[elm_mill].levels[seen..].first_where(level => level.goods?.lot != lot)
  expect next is some(level) and level.is_swept
}
