// The family tree of every lot, and which lots each recall flags.

// Lots are numbered in the order that they're made, so a lot's sources come before it.
pub type LotId = Size

pub type Origin = sack | split(LotId) | blend(LotId, LotId)

pub fn Origin.has_source(self, lot: LotId) -> Bool {
  match self {
    :sack => false
    :split(source) => source == lot
    :blend(first, second) => first == lot or second == lot
  }
}

pub fn Origin.is_before(self, lot: Int) -> Bool {
  match self {
    :sack => true
    :split(source) => source < lot
    :blend(first, second) => first < lot and second < lot
  }
}

// A recall is known by the lot that it recalls. `flags` has the recalls that touch each lot.
pub type Lineage {
  pub readonly origins: List<Origin> = [],
  pub readonly flags: List<List<LotId>> = [],
  pub readonly recalled: Set<LotId> = Set(),
}
  claim @flags.size == @origins.size
  claim every lot, origin in @origins { origin.is_before(lot) }
  claim every root in @recalled { root < @origins.size }
  // No lot that's older than the recalled one is flagged, so a search can start from there.
  claim every lot, flags in @flags {
    every root in flags { root <= lot }
  }
  // A lot has a recall's flag just when it's the recalled lot, or one of its sources has the flag.
  claim every lot, origin in @origins {
    every root: LotId {
      @flags[lot].has(root)
        == (@recalled.has(root) and (lot == root or inherits(@flags, origin, root)))
    }
  }

fn inherits(flags: [List<LotId>], origin: Origin, root: LotId) -> Bool {
  match origin {
    :sack => false
    :split(source) => flags[source].has(root)
    :blend(first, second) => flags[first].has(root) or flags[second].has(root)
  }
}

pub fn Lineage.new() -> Lineage {
  claim result.origins.is_empty() and result.recalled.is_empty()

  Lineage {}
}

// Records a new lot, which takes on the flags of its sources.
pub fn Lineage.add(edit self, origin: Origin) {
  require origin.is_before(@origins.size)
  claim @origins == old @origins + [origin]
  claim identical(@recalled, old @recalled)
  claim every lot, flags in old @flags { @flags[lot] == flags }

  inherited: List<LotId> = match origin {
    :sack => []
    :split(source) => @flags[source]
    :blend(first, second) => union(@flags[first], @flags[second])
  }

  @flags.push(inherited)
  @origins.push(origin)
}

fn union(first: [LotId], second: [LotId]) -> List<LotId> {
  claim every root: LotId { result.has(root) == (first.has(root) or second.has(root)) }

  first + second.filter(root => not first.has(root))
}

// Flags a lot, and all that has been made from it.
pub fn Lineage.recall(edit self, root: LotId) {
  require root < @origins.size
  claim @origins == old @origins
  claim every other: LotId {
    @recalled.has(other) == (other == root or old @recalled.has(other))
  }

  claim every lot, flags in old @flags {
    every other: LotId {
      if flags.has(other) { @flags[lot].has(other) }
    }
  }

  // An earlier recall flags just what it did before.
  claim every lot, flags in old @flags {
    every earlier in old @recalled { @flags[lot].has(earlier) == flags.has(earlier) }
  }

  if @recalled.has(root) { return }
  for lot, origin in @origins {
    // The lots that are done have gained this flag where it's due, and nothing else has changed.
    invariant @flags.size == @origins.size
    invariant every later in lot..@origins.size { @flags[later] == (old @flags)[later] }
    invariant every done in 0..lot {
      @flags[done].has(root) == (done == root or inherits(@flags, @origins[done], root))
    }

    invariant every done in 0..lot {
      every other: LotId {
        other == root or @flags[done].has(other) == (old @flags)[done].has(other)
      }
    }

    if lot == root or inherits(@flags, origin, root) { @flags[lot].push(root) }
  }

  @recalled.add(root)
}

pub fn Lineage.is_flagged_by(self, lot: LotId, root: LotId) -> Bool { @flags[lot].has(root) }

pub fn Lineage.is_suspect(self, lot: LotId) -> Bool {
  claim result == any root in @recalled { @is_flagged_by(lot, root) }

  not @flags[lot].is_empty()
}

// Whether the records lead from `root` to `lot`, by any number of splits and blends.
pub spec fn has_path(origins: [Origin], root: LotId, lot: LotId) -> Bool {
  claim if result { root <= lot }
  decreases lot

  if lot == root { return true }
  match origins.get(lot) else :sack {
    :sack => false
    :split(source) => source < lot and has_path(origins, root, source)
    :blend(first, second) => (first < lot and has_path(origins, root, first))
      or (second < lot and has_path(origins, root, second))
  }
}

// A recall flags every lot that has a recorded path from the recalled one, and no other.
pub proof fn flags_follow_paths(lineage: Lineage, root: LotId, lot: LotId) {
  require lot < lineage.origins.size
  claim lineage.is_flagged_by(lot, root)
    == (lineage.recalled.has(root) and has_path(lineage.origins, root, lot))
  decreases lot

  match lineage.origins[lot] {
    :sack => {}
    :split(source) => flags_follow_paths(lineage, root, source)
    :blend(first, second) => {
      flags_follow_paths(lineage, root, first)
      flags_follow_paths(lineage, root, second)
    }
  }
}

// Follow one grain of a recalled lot through the lots that it has been in. However the bins were
// stirred, and however long its journey was, it ends in a lot that's suspect.
pub proof fn no_grain_escapes(lineage: Lineage, journey: [LotId]) {
  require journey.size > 0 and lineage.recalled.has(journey[0])
  require every lot in journey { lot < lineage.origins.size }
  require every k in 1..journey.size { lineage.origins[journey[k]].has_source(journey[k - 1]) }
  claim lineage.is_flagged_by(journey[journey.size - 1], journey[0])
  claim lineage.is_suspect(journey[journey.size - 1])
  decreases journey.size

  if journey.size > 1 { no_grain_escapes(lineage, journey[..journey.size - 1]) }
}
