// The stored lots, and the rules on how seed joins the stock and is written off.
part of state

pub type Origin = outside(Outside) | grown(Grown)
pub data Outside { source: Name }
pub data Grown { parent: Text, loan: Text }  // The ids of a lot, and of the loan from it.
pub Origin is Json { tag = :member("type") }

// Seed of one variety, from one harvest.
pub data Lot {
  variety: Text,
  origin: Origin,
  harvested_on: Date,
  received: SomePackets,
  lent: Packets = 0,
  written_off: Packets = 0,
  deciding_test: Finding? = none,  // The rules keep this in step with the table of tests.
} where lent + written_off <= received

pub fn Lot.left(self) -> Packets { @received - @lent - @written_off }

pub fn Lot.life(self, variety: Variety) -> Life {
  stock.life(variety, @harvested_on, @deciding_test)
}

pub fn Lot.parent(self) -> Text? {
  if @origin is :grown(grown) { grown.parent } else { none }
}

// Both are by the variety's id. `on_shelf` leaves out the lots that are used up.
pub data LotIndexes { variety: store.Index<Text>, on_shelf: store.Index<Text> }

pub LotIndexes is store.Indexes<Text, Lot> {
  fn add_keys(edit self, _id: Text, lot: Lot) {
    @variety.add(lot.variety)
    if lot.left() > 0 { @on_shelf.add(lot.variety) }
  }
}

fn keep_lot_rules(before: State, after: State, edit tx: Tx) {
  State { varieties, lots, .. } = after
  (by_curator, today) = (access.is_curator(tx.role), time.date(tx.now))

  history_unchanged = lots.all_changes(before.lots, (_, was, now) => {
    earlier = was else return true
    now is some(lot) and lot.follows(earlier)
  })

  kept_history_unchanged =
    tx.keeps_rule("a lot's history is never changed or removed", history_unchanged)
  proved require kept_history_unchanged

  written_off_by_curator = lots.all_changes(
    before.lots,
    (_, was, now) => by_curator or (now?.written_off else 0) == (was?.written_off else 0),
  )
  kept_written_off_by_curator =
    tx.keeps_rule("only a curator writes seed off", written_off_by_curator)
  proved require kept_written_off_by_curator

  new_seed_approved = lots.all_changes(before.lots, (id, was, now) => {
    (none, some(lot)) = (was, now) else return true
    by_curator and match lot.origin {
      :outside(_) => varieties.has(lot.variety) and lot.harvested_on <= today
      :grown(grown) => after.is_as_counted(id, lot, grown)
    }
  })

  kept_new_seed_approved = tx.keeps_rule("only approved seed joins the stock", new_seed_approved)
  proved require kept_new_seed_approved
}

// Whether all that has happened to the lot since `earlier` is that packets have left it, or that
// its deciding test has changed.
fn Lot.follows(self, earlier: Lot) -> Bool {
  @variety == earlier.variety
    and @origin == earlier.origin
    and @harvested_on == earlier.harvested_on
    and @received == earlier.received
    and @lent >= earlier.lent
    and @written_off >= earlier.written_off
}

// Whether the lot is just the packets that were counted of its loan's return.
fn State.is_as_counted(self, id: Str, lot: Lot, grown: Grown) -> Bool {
  loan = loan_in(@loans.get(grown.loan) else return false)
  Return { report, verdict, count, .. } = loan.returned else return false
  verdict is :accepted(lot_id)
    and lot_id == id
    and loan.lot == grown.parent
    and loan.variety == lot.variety
    and count is some(counted)
    and counted.packets == lot.received
    and report.harvested_on == lot.harvested_on
}
