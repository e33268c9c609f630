// A recall's weights as they're shown, in tenths of a kilogram. They're rounded together, since
// parts that are rounded one by one needn't add up to their whole.
import ./tally { Fate, Tally }

pub type Tenths = Int

// An even share of some grams, to the nearest tenth, with a half going up.
pub fn nearest_tenth(grams: Int, among: Int = 1) -> Tenths {
  require among > 0
  claim -50 * among < result * 100 * among - grams <= 50 * among

  (grams + 50 * among).floor_div(100 * among)
}

expect [149, 150, 0].map(grams => nearest_tenth(grams)) == [1, 2, 0]
expect [449, 450].map(grams => nearest_tenth(grams, among: 3)) == [1, 2]

pub type Figures { pub readonly flagged: Tenths, parts: List<Tenths> }
  claim @parts.size == Fate.all.size and @parts.sum() == @flagged

pub fn Figures.at(self, fate: Fate) -> Tenths { @parts[Int(fate)] }

// Each part is rounded down, and the tenths that are left over go to those that lost most.
pub fn Figures.of(tally: Tally) -> Figures {
  claim -50 < result.flagged * 100 - tally.total() <= 50
  claim every fate: Fate { -100 < result.at(fate) * 100 - tally.at(fate) < 100 }
  claim every fate: Fate {
    if tally.at(fate) == 0 { result.at(fate) == 0 }
  }

  // A part that was rounded up had more to lose than one that wasn't, or as much and comes first.
  claim every up: Fate {
    every down: Fate {
      if result.at(up) * 100 > tally.at(up) and result.at(down) * 100 <= tally.at(down) {
        (ahead, behind) = (tally.at(up).floor_mod(100), tally.at(down).floor_mod(100))
        ahead > behind or (ahead == behind and Int(up) < Int(down))
      }
    }
  }

  flagged = nearest_tenth(tally.total())
  left_over = flagged - Fate.all.sum(fate => tally.at(fate).floor_div(100))
  parts = Fate.all.map(fate => {
    tally.at(fate).floor_div(100) + Int(place_in_line(tally, fate) < left_over)
  })

  Figures { flagged, parts }
}

// How many parts get a tenth before this one does. A tie goes to the one that's higher in the
// panel.
fn place_in_line(tally: Tally, fate: Fate) -> Int {
  loss = tally.at(fate).floor_mod(100)
  Fate.all.count(other => {
    other_loss = tally.at(other).floor_mod(100)
    other_loss > loss or (other_loss == loss and Int(other) < Int(fate))
  })
}
