// A drill tries each setting of the bins on many sacks. Nothing here can see the trainee's world,
// so its figures depend only on a Setup and a wait.
import ./bin { Routine }
import ./figures { Tenths, nearest_tenth }
import ./game { Game }
import ./setup { Setup, Site }
import ./trial { Sack, Trade, Trial, Wait }

pub type Setting = as_set | all_bins(Routine)

pub fn Setting.title(self) -> Str {
  if self is :all_bins(routine) { routine.title } else { "as set" }
}

// `sold` is in grams, over two hours with no recall.
pub data Row { setting: Setting, sold: Int, trials: List<Trial> = [] }

pub fn Row.sales_an_hour(self) -> Tenths {
  claim -100 < result * 200 - @sold <= 100

  nearest_tenth(@sold, among: 2)
}

pub data Summary { average_flagged: Tenths, most_flagged: Tenths, average_sold: Tenths }

pub fn Row.summary(self) -> Summary? {
  spec count = @trials.size
  claim (result is none) == (count == 0)
  claim if result is some(it) {
    off = it.average_flagged * 100 * count - @trials.sum(tried => tried.tally.total())
    -50 * count < off <= 50 * count
  }

  claim if result is some(it) {
    off = it.average_sold * 100 * count - @trials.sum(tried => tried.tally.at(:sold))
    -50 * count < off <= 50 * count
  }

  claim if result is some(it) {
    (every tried in @trials { tried.tally.total() - it.most_flagged * 100 < 50 })
      and any tried in @trials { it.most_flagged * 100 - tried.tally.total() <= 50 }
  }

  flagged = @trials.map(tried => tried.tally.total())
  most = try flagged.max()
  Summary {
    average_flagged: nearest_tenth(flagged.sum(), among: @trials.size),
    most_flagged: nearest_tenth(most),
    average_sold: nearest_tenth(@trials.sum(tried => tried.tally.at(:sold)), among: @trials.size),
  }
}

// `marked` is the setting that the valley had.
pub data Drill { kept: Setup, wait: Wait, marked: Setting, rows: List<Row> = [] }

pub fn Drill.setup_for(self, setting: Setting) -> Setup {
  claim result.roads == @kept.roads and result.post == @kept.post
  claim result.sites.size == @kept.sites.size
  claim every id, site in @kept.sites {
    routine = if setting is :all_bins(one) { one } else { site.routine }
    identical(result.sites[id], Site { ..site, routine })
  }

  if setting is :all_bins(routine) { @kept.with_all_bins(routine) } else { @kept }
}

fn Drill.settings(self) -> List<Setting> {
  eight = Routine.all.map(routine => Setting.all_bins(routine))
  if @marked == :as_set { [Setting.as_set] + eight } else { eight }
}

// A drill that's being worked out, a trial at a time. `sacks` are those of its latest row.
pub type Rehearsal { pub readonly drill: Drill, sacks: List<Sack> = [] }

pub fn Rehearsal.new(kept: Setup, wait: Wait) -> Rehearsal {
  claim identical(result.drill.kept, kept) and result.drill.wait == wait
  claim (result.drill.marked == :as_set) == any one in kept.sites {
    any other in kept.sites {
      one.kind != :farm and other.kind != :farm and one.routine != other.routine
    }
  }

  claim every site in kept.sites {
    if site.kind != :farm and result.drill.marked is :all_bins(routine) { site.routine == routine }
  }

  shared = Game.for_drill(kept).world.shared_routine(kept.usual_routine)
  marked: Setting = if shared is some(routine) { :all_bins(routine) } else { :as_set }
  Rehearsal { drill: Drill { kept, wait, marked } }
}

// Runs the next trial, or else the next row's trade. Returns false if there was nothing left to do.
pub fn Rehearsal.advance(edit self) -> Bool {
  if @drill.rows.last() is some(row) and @sacks.get(row.trials.size) is some(sack) {
    tried = Trial.of(@drill.setup_for(row.setting), sack, @drill.wait)
    @drill.rows[@drill.rows.size - 1].trials.push(tried)
    return true
  }

  setting = @drill.settings().get(@drill.rows.size) else return false
  trade = Trade.of(@drill.setup_for(setting))
  @drill.rows.push(Row { setting, sold: trade.sold })
  @sacks = trade.sacks
  true
}

// How much is done, in hundredths.
pub fn Rehearsal.progress(self) -> Int {
  row = @drill.rows.last() else return 0
  of_row = 100 * (row.trials.size + 1) / (@sacks.size + 1)
  (100 * (@drill.rows.size - 1) + of_row) / @drill.settings().size
}
