// Which lots a lot descends from.
part of state

// The id of the lot that's so many generations back, or none if that's beyond the source.
pub spec fn State.ancestor(self, id: Str, generations: Int) -> Text? {
  if generations <= 0 { return id }
  child = try @lots.contents().get(try @ancestor(id, generations - 1))
  if child.origin is :grown(grown) { grown.parent } else { none }
}

// An `any` over a plain Int would stop at 64 bits.
spec data Generations { count: Int }

// Whether `other` is the lot itself or one of its ancestors.
pub spec fn State.is_in_lineage(self, id: Str, other: Str) -> Bool {
  any back: Generations { @is_ancestor(id, back, other) }
}

spec fn State.is_ancestor(self, id: Str, back: Generations, other: Str) -> Bool {
  @ancestor(id, back.count) is some(found) and found == other
}

pub proof fn State.lineage_has_parent(self, id: Str, other: Str) {
  require @is_in_lineage(id, other)
  claim if @lots.row(other)?.origin is some(:grown(grown)) { @is_in_lineage(id, grown.parent) }

  if @lots.row(other)?.origin is some(:grown(grown)) {
    prove every back: Generations {
      if @is_ancestor(id, back, other) {
        @is_ancestor(id, Generations { count: max(back.count, 0) + 1 }, grown.parent)
      }
    }
  }
}
