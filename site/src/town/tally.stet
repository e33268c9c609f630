// Where flour has got to: either what one recall flags, or all of it.
import ../rules/ledger { Ledger, Lot, Place }
import ../rules/lineage { LotId }

pub table Fate | title: Str {
  at_large     | "Still out"
  going_back   | "On its way back"
  returned     | "Returned"
  sold         | "Sold"
  thrown_out   | "Swept out"
}

table fate_of(place: Place) -> Fate {
  :at(_) or :on_road(_) => :at_large
  :going_back           => :going_back
  :returned             => :returned
  :sold                 => :sold
  :thrown_out           => :thrown_out
}

pub type Tally { grams: List<Int> = List.filled(Fate.all.size, 0) }
  claim @grams.size == Fate.all.size

// What a lot adds to one of the figures.
spec fn share(lot: Lot, fate: Fate) -> Int {
  counts = match fate {
    :at_large => lot.place is :at(_) | :on_road(_)
    :going_back => lot.place == :going_back
    :returned => lot.place == :returned
    :sold => lot.place == :sold
    :thrown_out => lot.place == :thrown_out
  }

  if counts { lot.grams } else { 0 }
}

spec fn flagged_share(ledger: Ledger, root: LotId, id: Int, fate: Fate) -> Int {
  is_flagged = 0 <= id < ledger.lots.size and ledger.lineage.flags[id].has(root)
  if is_flagged { share(ledger.lots[id], fate) } else { 0 }
}

pub fn Tally.new() -> Tally { Tally {} }

pub fn Tally.of(ledger: Ledger, root: LotId) -> Tally {
  require root < ledger.lots.size
  claim every fate: Fate {
    result.at(fate)
      == range_list(root, ledger.lots.size).sum(id => flagged_share(ledger, root, id, fate))
  }

  claim every fate: Fate {
    every id in 0..ledger.lots.size { flagged_share(ledger, root, id, fate) <= result.at(fate) }
  }

  var tally = Tally()
  for id in root..ledger.lots.size {
    invariant every fate: Fate {
      tally.at(fate) >= 0
        and every done in 0..id { flagged_share(ledger, root, done, fate) <= tally.at(fate) }
    }

    invariant every fate: Fate {
      tally.at(fate) == range_list(root, id).sum(done => flagged_share(ledger, root, done, fate))
    }

    if ledger.lineage.is_flagged_by(id, root) { tally.add(ledger.lots[id]) }
  }

  tally
}

pub fn Tally.of_everything(ledger: Ledger) -> Tally {
  claim every fate: Fate { result.at(fate) == ledger.lots.sum(lot => share(lot, fate)) }
  claim result.total() == ledger.harvested

  var tally = Tally()
  for id, lot in ledger.lots {
    invariant every fate: Fate {
      tally.at(fate) == ledger.lots[..id].sum(done => share(done, fate))
    }

    invariant tally.total() == ledger.lots[..id].sum(done => Int(done.grams))

    tally.add(lot)
  }

  tally
}

fn Tally.add(edit self, lot: Lot) { @grams[Int(fate_of(lot.place))] += lot.grams }

pub fn Tally.at(self, fate: Fate) -> Int { @grams[Int(fate)] }

pub fn Tally.total(self) -> Int {
  claim result == @at(:at_large) + @at(:going_back) + @at(:returned) + @at(:sold) + @at(:thrown_out)

  @grams.sum()
}

pub fn Tally.is_settled(self) -> Bool { @at(:at_large) == 0 and @at(:going_back) == 0 }
