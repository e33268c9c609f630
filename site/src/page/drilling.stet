// The drill that's running, and those that have finished. One is worked out in a worker, on a copy
// of the setup, so the page goes on meanwhile.
import worker
import widgets/toasts
import ../town/drill { Rehearsal }
import ../town/shelf { Shelf }
import ../town/trial { Wait }
import ./valley
import ./watching

pub var finished = Shelf()

var percent_done = 0

// How far the running drill has got, in hundredths.
pub live progress = if start.running { some(@percent_done) } else { none }

pub action start(wait: Wait) {
  skip if running

  if watching.is_on { return }
  @percent_done = 0
  kept = valley.setup_now()
  var rehearsal = await worker.keep(() => Rehearsal(kept, wait)) else {
    toasts.show("The drill couldn't be started. Check the connection, and try again.", kind: :error)
    return
  }

  loop {
    (has_more, percent) = await rehearsal.run((edit it) => (it.advance(), it.progress()))
    @percent_done = percent
    if not has_more { break }
  }

  done = await rehearsal.run((edit it) => it.drill)
  @finished.add(done)
}

pub fn stop() { start.stop() }
