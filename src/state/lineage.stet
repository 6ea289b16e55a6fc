// Which lots a lot descends from.
part of state

// The id of the lot that's so many generations back, or none if that's beyond the source.
pub spec fn State.ancestor(self, id: Str, generations: Int) -> Text? {
  if generations <= 0 { return id }
  child = try @lots.contents().get(try @ancestor(id, generations - 1))
  if child.origin is :grown(grown) { grown.parent } else { none }
}

// An `any` over a plain Int would stop at 64 bits.
spec data Generations { count: Int }

// Whether `other` is the lot itself or one of its ancestors.
pub spec fn State.is_in_lineage(self, id: Str, other: Str) -> Bool {
  any back: Generations { @is_ancestor(id, back, other) }
}

spec fn State.is_ancestor(self, id: Str, back: Generations, other: Str) -> Bool {
  @ancestor(id, back.count) is some(found) and found == other
}

pub proof fn State.lineage_has_parent(self, id: Str, other: Str) {
  require @is_in_lineage(id, other)
  claim if @lots.row(other)?.origin is some(:grown(grown)) { @is_in_lineage(id, grown.parent) }

  if @lots.row(other)?.origin is some(:grown(grown)) {
    prove every back: Generations {
      if @is_ancestor(id, back, other) {
        @is_ancestor(id, Generations { count: max(back.count, 0) + 1 }, grown.parent)
      }
    }
  }
}

// `is_in_lineage` can't be run, so this is how the code asks it. It walks back from a stored lot
// until it meets `other`.
pub fn State.is_in_lineage_by_walking(self, id: Str, other: Str) -> Bool {
  claim result == @is_in_lineage(id, other)

  var reached: Text = id
  spec var passed = 0
  while reached != other {
    invariant passed >= 0 and @ancestor(id, passed) == some(reached)
    invariant every back: Generations {
      if max(back.count, 0) < passed { not @is_ancestor(id, back, other) }
    }

    lot = @lots.get(reached) else panic("a lot's parent is never removed")
    reached = lot.parent() else {
      prove every back: Generations { not @is_ancestor(id, back, other) } by {
        @stays_ended(id, passed + 1, back.count)
      }

      return false
    }

    spec passed += 1
  }

  true
}

proof fn State.stays_ended(self, id: Str, end: Int, later: Int) {
  require @ancestor(id, end) is none
  claim if later >= end { @ancestor(id, later) is none }

  if later > end { @stays_ended(id, end, later - 1) }
}
