// The last three finished drills. Other files can only add one, so none ever alters.
import ./drill { Drill }

pub const most_drills = 3

pub data Finished { key number: Int, drill: Drill }

// `drills` has the oldest first.
pub type Shelf { pub readonly drills: List<Finished> = [] }

pub fn Shelf.new() -> Shelf { Shelf {} }

pub fn Shelf.add(edit self, take drill: Drill) {
  number = (@drills.last()?.number else 0) + 1
  if @drills.size == most_drills { _ = @drills.remove(0) }
  @drills.push(Finished { number, drill })
}
