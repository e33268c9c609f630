fn lineage_of(origins: [Origin]) -> Lineage {
  var lineage = Lineage()
  for origin in origins { lineage.add(origin) }
  lineage
}

fn suspects(lineage: Lineage) -> List<Int> {
  List.filled_by(lineage.origins.size, lot => Int(lot)).filter(lot => lineage.is_suspect(lot))
}

test "a recall flags what left the bin after the sack went in, and not what left before" {
  var lineage = lineage_of([:sack, :split(0), :sack, :blend(0, 2), :split(3), :sack])
  lineage.recall(2)
  expect suspects(lineage) == [2, 3, 4]
}

test "a lot that's made after the recall is flagged too" {
  var lineage = lineage_of([:sack, :sack, :sack])
  lineage.recall(0)
  lineage.add(:blend(1, 0))
  lineage.add(:split(3))
  lineage.add(:split(2))
  expect suspects(lineage) == [0, 3, 4]
}

test "recalling part of a lot leaves the rest of it alone" {
  var lineage = lineage_of([:sack, :split(0), :split(0), :split(1)])
  lineage.recall(1)
  expect suspects(lineage) == [1, 3]
}

test "two recalls keep their own flags, and a lot has each only once" {
  var lineage = lineage_of([:sack, :sack, :split(0), :blend(0, 1)])
  lineage.recall(0)
  lineage.recall(1)
  lineage.recall(0)
  lineage.add(:blend(2, 3))
  expect lineage.flags == [[0], [1], [0], [0, 1], [0, 1]]
}
