// The world at the instant that's being drawn.
import shading { Rgb, saturate }
import ../rules/lineage { LotId }
import ../town/clock { Tick }
import ../town/goods { Goods, Trip }
import ../town/preview { Preview }
import ../town/recalls { Recall, RecallId }
import ../town/world { World }
import ./colors

// `time` is in seconds, and includes the part of a tick that has passed since the world's last.
// `focus` is the recall that the trainee is looking into.
pub data Scene {
  world: read World,
  time: F32,
  focus: RecallId? = none,
  preview: Preview? = none,
  shows_rye: Bool = true,
}

// The recall in focus, and any others that are still running.
pub fn Scene.shown_recalls(self) -> List<Recall> {
  var shown = List<Recall>()
  for id, recall in @world.recalls {
    if id == @focus or recall.ended is none { shown.push(recall) }
  }

  shown
}

pub fn Scene.seconds_since(self, tick: Tick) -> F32 { @time - clock.seconds(tick) }

pub fn Scene.progress(self, trip: Trip) -> F32 {
  saturate(@seconds_since(trip.sent) / clock.seconds(trip.due - trip.sent))
}

pub fn Scene.is_suspect(self, goods: Goods) -> Bool { @world.ledger.lineage.is_suspect(goods.lot) }

pub fn Scene.is_in_focus(self, goods: Goods) -> Bool {
  @focus is some(id) and @world.ledger.lineage.is_flagged_by(goods.lot, @world.recalls[id].root)
}

// ## Blue and amber

pub table Highlight | color: Rgb {
  flagged           | colors.suspect
  previewed         | colors.preview
}

// Blue goes over amber, and both pictures take that from here. A shape that stands for several
// lots passes what the others have given it as `so_far`.
pub fn Scene.highlight_of(self, lot: LotId, so_far: Highlight? = none) -> Highlight? {
  if so_far == :previewed or (@shown_preview() is some(shown) and shown.lots.has(lot)) {
    return :previewed
  }

  if @world.ledger.lineage.is_suspect(lot) { :flagged } else { so_far }
}

// A delivery that has been recalled has nothing left to preview, so its flour stays amber.
fn Scene.shown_preview(self) -> read Preview? {
  some(shown) = @preview else return none
  if shown.is_recalled { none } else { shown }
}

// In goods with no highlight, rye shows as violet, which fades as it's blended.
pub fn Scene.color_of(self, goods: Goods) -> Rgb {
  if @highlight_of(goods.lot) is some(highlight) { return highlight.color }
  if @shows_rye { colors.flour.mix(colors.rye, F32(goods.rye).pow(0.2)) } else { colors.flour }
}

const grams_per_sack = 25_000

// The sacks in the heap of what a recall has had back, from the bottom up. The lowest are blue, for
// the heap's share that's in the preview.
pub fn Scene.heap_of(self, recall: Recall, most_sacks: Size) -> List<Highlight> {
  returned = recall.tally.at(:returned).ceil_div(grams_per_sack)
  if returned == 0 { return [] }
  sacks = min(returned, most_sacks)
  blue = (@previewed_returns(recall) * sacks).ceil_div(returned * grams_per_sack)
  List.filled_by(sacks, k => if k < blue { Highlight.previewed } else { Highlight.flagged })
}

// How many grams of what this recall has had back are in the preview.
fn Scene.previewed_returns(self, recall: Recall) -> Int {
  shown = @shown_preview() else return 0
  var grams = 0
  for id in shown.lots {
    lot = @world.ledger.lots[id]
    if lot.place == :returned and @world.ledger.lineage.is_flagged_by(id, recall.root) {
      grams += lot.grams
    }
  }

  grams
}
