import ../testing/worlds { setup_of }
import ./drill { Rehearsal }
import ./network { Network }
import ./trial { Wait }

test "the last three drills stay, numbered in the order that they finished" (waits: List<Wait>) {
  var shelf = Shelf()
  for wait in waits { shelf.add(Rehearsal(setup_of(Network()), wait).drill) }
  all = List.filled_by(waits.size, k => (k + 1, waits[k]))
  expect shelf.drills.map(it => (it.number, it.drill.wait)) == all[max(all.size - 3, 0)..]
}
