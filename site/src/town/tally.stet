// Where flour has got to: either what one recall flags, or all of it.
import ../rules/ledger { Ledger, Lot, Place }
import ../rules/lineage { LotId }

pub table Fate | title: Str {
  at_large     | "Still out"
  going_back   | "On its way back"
  returned     | "Returned"
  sold         | "Sold"
  thrown_out   | "Swept out"
}

table fate_of(place: Place) -> Fate {
  :at(_) or :on_road(_) => :at_large
  :going_back           => :going_back
  :returned             => :returned
  :sold                 => :sold
  :thrown_out           => :thrown_out
}

pub type Tally { grams: List<Int> = List.filled(Fate.all.size, 0) }

pub fn Tally.new() -> Tally { Tally {} }

pub fn Tally.of(ledger: Ledger, root: LotId) -> Tally {
  var tally = Tally()
  for id in root..ledger.lots.size {
    if ledger.lineage.is_flagged_by(id, root) { tally.add(ledger.lots[id]) }
  }

  tally
}

pub fn Tally.of_everything(ledger: Ledger) -> Tally {
  var tally = Tally()
  for lot in ledger.lots { tally.add(lot) }
  tally
}

fn Tally.add(edit self, lot: Lot) { @grams[Int(fate_of(lot.place))] += lot.grams }

pub fn Tally.at(self, fate: Fate) -> Int { @grams[Int(fate)] }

pub fn Tally.total(self) -> Int { @grams.sum() }

pub fn Tally.is_settled(self) -> Bool { @at(:at_large) == 0 and @at(:going_back) == 0 }
