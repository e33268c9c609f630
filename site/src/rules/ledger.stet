// What every lot weighs and where it is, and which businesses have had which notices. Flour can
// only be made, moved or mixed by the methods here, so their rules hold of the whole world.
import ./lineage { Lineage, LotId, Origin }

pub type BusinessId = Size
pub type Grams = Size

pub type Place =
  | at(BusinessId)
  | on_road(to: BusinessId)
  | going_back
  | returned
  | sold
  | thrown_out

// `grams` is what's left in the lot. It falls as loads are split off, and to 0 at a blend.
pub data Lot { grams: Grams, place: Place }

// `owners` has the business that each lot was made at or sent to, and is only kept for proofs.
pub type Ledger {
  pub readonly lineage: Lineage,
  pub readonly lots: List<Lot> = [],
  pub readonly harvested: Int = 0,
  notices: Set<(BusinessId, LotId)> = Set(),
  pub readonly owners: ProofOnly<List<BusinessId>> = proof_only([]),
}
  claim @lots.size == @lineage.origins.size and @lots.size == @owners.size
  claim every id, lot in @lots {
    if lot.place is :at(business) | :on_road(business) { @owners[id] == business }
  }
  // Flour only changes hands as a load, and never in a blend.
  claim every id, origin in @lineage.origins {
    if origin is :blend(first, second) {
      @owners[first] == @owners[id] and @owners[second] == @owners[id]
    }
  }
  // Every gram that the farms have sent out is in some lot.
  claim @lots.sum(lot => Int(lot.grams)) == @harvested
  claim every method except [harvest] { @harvested == old @harvested }
  claim every method { keeps_held_lots(old self, self) }
  claim every method { never_resells(old self, self) }
  claim every method { keeps_finished_lots(old self, self) }
  claim every method { moves_lots_by_steps(old self, self) }
  claim every method {
    every lot in @lots[old @lots.size..] { lot.place is not :going_back | :returned }
  }
  claim every method { records_all_movement(old self, self) }
  claim every method { forgets_nothing(old self, self) }

// Nothing is taken from a flagged lot at a business that has had its notice. The lot can only stay,
// go back or be thrown out.
spec fn keeps_held_lots(before: Ledger, after: Ledger) -> Bool {
  every id, lot in before.lots {
    every root in before.lineage.flags[id] {
      if lot.place is :at(business) and before.notices.has((business, root)) {
        after.lots[id].grams == lot.grams
          and (after.lots[id].place == lot.place
            or after.lots[id].place is :going_back | :thrown_out)
      }
    }
  }
}

// Once a lot has been sent back or thrown out, it never reaches a business or a customer again.
spec fn never_resells(before: Ledger, after: Ledger) -> Bool {
  every id, lot in before.lots {
    if lot.place is :going_back | :returned | :thrown_out {
      after.lots[id].place is :going_back | :returned | :thrown_out
        and after.lots[id].grams == lot.grams
    }
  }
}

// What has been sold, returned or thrown out stays so, to the gram.
spec fn keeps_finished_lots(before: Ledger, after: Ledger) -> Bool {
  every id, lot in before.lots {
    if lot.place is :sold | :returned | :thrown_out { after.lots[id] == lot }
  }
}

// A van's load gets whole to where it was going, and only a lot that's held is sent back.
spec fn moves_lots_by_steps(before: Ledger, after: Ledger) -> Bool {
  every id, lot in before.lots {
    now = after.lots[id]
    match lot.place {
      :at(_) => now.place == lot.place
        or now.place == :thrown_out
        or (now.place == :going_back and before.is_held(id))
      :on_road(to) => now == lot or now == Lot { ..lot, place: :at(to) }
      :going_back => now == lot or now == Lot { ..lot, place: :returned }
      :sold | :returned | :thrown_out => true
    }
  }
}

// Whether just one lot has moved, and to this place, with no change to any weight or record.
spec fn moves_only(before: Ledger, after: Ledger, moved: LotId, place: Place) -> Bool {
  after.lots.size == before.lots.size
    and identical(after.lineage, before.lineage)
    and identical(after.notices, before.notices)
    and every id, lot in before.lots {
      after.lots[id] == if id == moved { Lot { ..lot, place } } else { lot }
    }
}

// No lot ever gains flour, and a lot loses some just when a new lot names it as a source.
spec fn records_all_movement(before: Ledger, after: Ledger) -> Bool {
  origin = after.lineage.origins.get(before.lots.size) else :sack
  before.lots.size <= after.lots.size <= before.lots.size + 1 and every id, lot in before.lots {
    if origin.has_source(id) {
      after.lots[id].grams < lot.grams
    } else {
      after.lots[id].grams == lot.grams
    }
  }
}

// No notice, recall or record of a lot's origin is ever lost or rewritten.
spec fn forgets_nothing(before: Ledger, after: Ledger) -> Bool {
  (every notice in before.notices { after.notices.has(notice) })
    and (every root in before.lineage.recalled { after.lineage.recalled.has(root) })
    and (every id, origin in before.lineage.origins { after.lineage.origins.get(id) == origin })
}

pub fn Ledger.new() -> Ledger {
  claim result.lots.is_empty() and result.notices.is_empty()

  Ledger { lineage: Lineage() }
}

// ## Notices

pub fn Ledger.recall(edit self, root: LotId) {
  require root < @lots.size
  claim @lots == old @lots and identical(@notices, old @notices)
  claim every other: LotId {
    @lineage.recalled.has(other) == (other == root or old @lineage.recalled.has(other))
  }

  @lineage.recall(root)
}

pub fn Ledger.notify(edit self, business: BusinessId, root: LotId) {
  claim @lots == old @lots and identical(@lineage, old @lineage)
  claim every notice: (BusinessId, LotId) {
    @notices.has(notice) == (notice == (business, root) or old @notices.has(notice))
  }

  @notices.add((business, root))
}

pub fn Ledger.has_notice(self, business: BusinessId, root: LotId) -> Bool {
  @notices.has((business, root))
}

// Whether the business that has a lot knows that it's suspect.
pub fn Ledger.is_held(self, id: LotId) -> Bool {
  claim result
    == (@lots[id].place is :at(business)
      and any root in @lineage.flags[id] { @notices.has((business, root)) })

  :at(business) = @lots[id].place else return false
  @lineage.flags[id].any(root => @notices.has((business, root)))
}

// Whether a business has this lot and may use it.
pub fn Ledger.is_free(self, id: LotId) -> Bool {
  claim result
    == (@lots[id].place is :at(business)
      and @lots[id].grams > 0
      and every root in @lineage.flags[id] { not @notices.has((business, root)) })

  @lots[id].place is :at(_) and @lots[id].grams > 0 and not @is_held(id)
}

// ## Making lots

pub fn Ledger.harvest(edit self, farm: BusinessId, grams: Grams) -> LotId {
  claim result == old @lots.size and @lots == old @lots + [Lot { grams, place: :at(farm) }]
  claim @lineage.origins[result] == :sack and @owners == old @owners + [farm]

  @lineage.add(:sack)
  @lots.push(Lot { grams, place: :at(farm) })
  @owners = proof_only(@owners + [farm])
  @harvested += grams
  @lots.size - 1
}

// Where a load goes when it leaves a business.
pub type Outlet = Place where it is :on_road(_) | :sold

// Splits a load off a lot and sends it out. Returns none if the lot is held, or hasn't that much.
pub fn Ledger.ship(edit self, source: LotId, grams: Grams, outlet: Outlet) -> LotId? {
  require source < @lots.size
  claim (result is not none) == old (@is_free(source) and 0 < grams <= @lots[source].grams)
  claim if result is some(load) {
    load == old @lots.size
      and @lots[load] == Lot { grams, place: outlet }
      and @lots[source].grams + grams == old @lots[source].grams
      and @lineage.origins[load] == :split(source)
  } else {
    identical(self, old self)
  }

  claim every id, lot in old @lots { @lots[id].place == lot.place }

  if not @is_free(source) or not (0 < grams <= @lots[source].grams) { return none }
  @lineage.add(:split(source))
  @lots[source].grams -= grams
  @lots.push(Lot { grams, place: outlet })
  @owners = proof_only(@owners + [if outlet is :on_road(buyer) { buyer } else { @owners[source] }])
  @lots.size - 1
}

// Pours two lots at one business into a new one. Returns none if either is held.
pub fn Ledger.blend(edit self, first: LotId, second: LotId) -> LotId? {
  require first < @lots.size and second < @lots.size and first != second
  claim (result is not none)
    == old (@is_free(first) and @is_free(second) and @lots[first].place == @lots[second].place)
  claim if result is some(mix) {
    mix == old @lots.size
      and @lots[mix].grams == old (@lots[first].grams + @lots[second].grams)
      and @lots[mix].place == old @lots[first].place
      and @lots[first].grams == 0
      and @lots[second].grams == 0
      and @lineage.origins[mix] == :blend(first, second)
  } else {
    identical(self, old self)
  }

  claim every id, lot in old @lots { @lots[id].place == lot.place }

  place = @lots[first].place
  if not (@is_free(first) and @is_free(second) and place == @lots[second].place) { return none }
  grams = @lots[first].grams + @lots[second].grams
  @lineage.add(:blend(first, second))
  @lots[first].grams = 0
  @lots[second].grams = 0
  @lots.push(Lot { grams, place })
  @owners = proof_only(@owners + [@owners[first]])
  @lots.size - 1
}

// ## Moving whole lots

// Ends a lot's journey, in either direction.
pub fn Ledger.arrive(edit self, id: LotId) {
  require id < @lots.size and @lots[id].place is :on_road(_) | :going_back
  claim if (old @lots[id].place) is :on_road(to) {
    moves_only(old self, self, id, :at(to))
  } else {
    moves_only(old self, self, id, :returned)
  }

  @lots[id].place = if @lots[id].place is :on_road(business) { :at(business) } else { :returned }
}

pub fn Ledger.send_back(edit self, id: LotId) {
  require id < @lots.size and @is_held(id)
  claim moves_only(old self, self, id, :going_back)

  @lots[id].place = :going_back
}

pub fn Ledger.throw_out(edit self, id: LotId) {
  require id < @lots.size and @lots[id].place is :at(_)
  claim moves_only(old self, self, id, :thrown_out)

  @lots[id].place = :thrown_out
}
