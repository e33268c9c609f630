const farm = 0
const mill = 1
const bakery = 2

fn deliver_sack(edit ledger: Ledger, grams: Grams) -> LotId {
  sack = ledger.harvest(farm, grams)
  load = ledger.ship(sack, grams, :on_road(mill)) else panic("a fresh sack is free")
  ledger.arrive(load)
  load
}

test "splitting and blending keep every gram" {
  var ledger = Ledger()
  (first, second) = (deliver_sack(edit ledger, 25_001), deliver_sack(edit ledger, 24_998))
  bin = ledger.blend(first, second) else panic("both are free")
  expect ledger.ship(bin, 16_667, :on_road(bakery)) == 5
  expect ledger.lots.map(lot => lot.grams) == [0, 0, 0, 0, 33_332, 16_667]
  expect ledger.ship(bin, 33_333, :sold) is none
}

test "a business ships suspect flour until its own notice comes, and then stops" {
  var ledger = Ledger()
  (rye, wheat) = (deliver_sack(edit ledger, 900), deliver_sack(edit ledger, 900))
  ledger.recall(rye)
  ledger.notify(bakery, rye)
  expect ledger.ship(rye, 100, :on_road(bakery)) is not none

  ledger.notify(mill, rye)
  expect ledger.ship(rye, 100, :on_road(bakery)) is none
  expect ledger.ship(rye, 100, :sold) is none
  expect ledger.blend(wheat, rye) is none
  expect ledger.ship(wheat, 100, :on_road(bakery)) is not none
}

test "a notice for one recall doesn't hold the lots of another" {
  var ledger = Ledger()
  (first, second) = (deliver_sack(edit ledger, 900), deliver_sack(edit ledger, 900))
  ledger.recall(first)
  ledger.recall(second)
  ledger.notify(mill, first)
  expect ledger.is_held(first) and not ledger.is_held(second)
}

test "a load that its notice has overtaken is held as it arrives" {
  var ledger = Ledger()
  rye = deliver_sack(edit ledger, 900)
  load = ledger.ship(rye, 100, :on_road(bakery)) else panic("it's free")
  ledger.recall(rye)
  ledger.notify(bakery, rye)
  ledger.arrive(load)
  expect ledger.is_held(load)

  ledger.send_back(load)
  ledger.arrive(load)
  expect ledger.lots[load] == Lot { grams: 100, place: :returned }
}
