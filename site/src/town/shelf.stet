// The last three finished drills. Other files can only add one, so none ever alters.
import ./drill { Drill }

pub const most_drills = 3

pub data Finished { key number: Int, drill: Drill }

// `drills` has the oldest first.
pub type Shelf { pub readonly drills: List<Finished> = [] }
  claim @drills.size <= 3
  claim every k, it in @drills { it.number == @drills[0].number + k }
  claim every method {
    every before in old @drills {
      every it in @drills { it.number != before.number or identical(it, before) }
    }
  }

pub fn Shelf.new() -> Shelf { Shelf {} }

pub fn Shelf.add(edit self, take drill: Drill) {
  spec before = old @drills
  claim @drills.size == min(before.size + 1, 3)
  claim @drills.last() is some(latest)
    and identical(latest.drill, old drill)
    and latest.number == (before.last()?.number else 0) + 1

  number = (@drills.last()?.number else 0) + 1
  if @drills.size == most_drills { _ = @drills.remove(0) }
  @drills.push(Finished { number, drill })
}
