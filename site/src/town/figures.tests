import ../rules/ledger { Ledger }

// Counts a ledger that has this many grams in each of the five places, in the panel's order.
fn tally_of(grams: [Size]) -> Tally {
  var book = Ledger()
  for k, fate in Fate.all {
    lot = book.harvest(0, grams[k])
    match fate {
      :at_large => {}
      :sold => _ = book.ship(lot, grams[k], :sold)
      :thrown_out => book.throw_out(lot)
      :going_back | :returned => {
        book.recall(lot)
        book.notify(0, lot)
        book.send_back(lot)
        if fate == :returned { book.arrive(lot) }
      }
    }
  }

  Tally.of_everything(book)
}

// The flagged weight and then its five parts, in tenths of a kilogram.
fn rounded(grams: [Size]) -> List<Int> {
  shown = Figures.of(tally_of(grams))
  [shown.flagged] + Fate.all.map(fate => shown.at(fate))
}

test "the tenths that are left over go to the parts that lost most, and in a tie to the higher" {
  expect rounded([0, 0, 10_040, 10_030, 1_020]) == [211, 0, 0, 101, 100, 10]
  expect rounded([0, 0, 10_020, 10_030, 1_040]) == [211, 0, 0, 100, 100, 11]
  expect rounded([0, 0, 10_050, 10_050, 0]) == [201, 0, 0, 101, 100, 0]
  expect rounded([70, 70, 70, 70, 70]) == [4, 1, 1, 1, 1, 0]
  expect rounded([99, 99, 99, 99, 99]) == [5, 1, 1, 1, 1, 1]
}

test "half a tenth of the flagged weight goes up, and a part with no flour stays empty" {
  expect rounded([0, 0, 0, 0, 1_049]) == [10, 0, 0, 0, 0, 10]
  expect rounded([0, 0, 0, 0, 1_050]) == [11, 0, 0, 0, 0, 11]
  expect rounded([0, 0, 0, 0, 0]) == [0, 0, 0, 0, 0, 0]
}
