// Counting a variety's seed. The code finds its lots by an index, and the claims add up the whole
// table, so a lot that's missed or counted twice fails the proof.
part of state

// The stored packets of a variety that will sprout on `day`.
pub spec fn State.alive_on(self, variety_id: Str, variety: Variety, day: Int) -> Int {
  @lots.sum(lot => lot.alive_on(variety_id, variety, day))
}

spec fn Lot.alive_on(self, variety_id: Str, variety: Variety, day: Int) -> Int {
  if @variety == variety_id and day <= stock.last_day(variety, @harvested_on) {
    @received - @lent - @written_off
  } else {
    0
  }
}

// The holdings are in the order that their lots arrived.
pub fn State.shelf(self, variety_id: Str, variety: Variety, today: Date) -> Shelf {
  claim result.variety == variety and result.today == today
  claim every held in result.holdings {
    @lots.row(held.lot) is some(lot)
      and lot.variety == variety_id
      and lot.harvested_on == held.harvested_on
      and lot.left() == held.packets
  }

  // Each of the variety's lots that has seed left is there exactly once.
  claim every id: Text {
    if @lots.row(id) is some(lot) and lot.variety == variety_id and lot.left() > 0 {
      result.holdings.count(held => held.lot == id) == 1
    }
  }

  claim every day: Int { result.alive_on(day) == @alive_on(variety_id, variety, day) } by {
    same_total(@lots.contents(), result.holdings, variety_id, variety, day)
  }

  var holdings = List<Holding>()
  for row in @lots.all_with_key(it => it.on_shelf, variety_id) {
    lot = row.value()
    holdings.push(Holding { lot: row.key(), harvested_on: lot.harvested_on, packets: lot.left() })
  }

  Shelf { variety, today, holdings }
}

// Whether the lot's variety has a full reserve of seed that's no older than the lot. It's for the
// rules, so it doesn't use the shelf that the routes lend from.
fn State.has_reserve_as_fresh_as(self, lot: Lot, variety: Variety) -> Bool {
  spec last_day = stock.last_day(variety, lot.harvested_on)
  claim result == (@alive_on(lot.variety, variety, last_day) >= variety.reserve_packets)

  prove @alive_on(lot.variety, variety, last_day)
    == alive_among(@lots.contents(), lot.variety, variety, last_day)
  var found = 0
  spec var uncounted = @lots.contents()
  for row in @lots.all_with_key(it => it.on_shelf, lot.variety) {
    invariant found + alive_among(uncounted, lot.variety, variety, last_day)
      == alive_among(@lots.contents(), lot.variety, variety, last_day)
    invariant every id: Text {
      if _rest.rows_left().has(id) {
        identical(uncounted.get(id), @lots.row(id))
      } else {
        if uncounted.get(id) is some(other) { other.alive_on(lot.variety, variety, last_day) == 0 }
      }
    }

    prove alive_among(uncounted, lot.variety, variety, last_day) >= 0
    if found >= variety.reserve_packets { return true }
    other = row.value()
    if other.harvested_on >= lot.harvested_on { found += other.left() }
    spec uncounted = uncounted.without(row.key())
  }

  found >= variety.reserve_packets
}

// Holdings that match a variety's lots one for one add up to the same as those lots do.
proof fn same_total(
  lots: SpecMap<Text, Lot>,
  holdings: [Holding],
  variety_id: Str,
  variety: Variety,
  day: Int,
) {
  require every held in holdings {
    lots.get(held.lot) is some(lot)
      and lot.variety == variety_id
      and lot.harvested_on == held.harvested_on
      and lot.left() == held.packets
  }

  require holdings.all_distinct(held => held.lot)
  require every id: Text {
    if lots.get(id) is some(lot) and lot.variety == variety_id and lot.left() > 0 {
      any held in holdings { held.lot == id }
    }
  }

  claim holdings.sum(held => held.alive_on(variety, day))
    == alive_among(lots, variety_id, variety, day)
  decreases holdings.size

  if holdings.last() is some(held) {
    same_total(lots.without(held.lot), holdings[..holdings.size - 1], variety_id, variety, day)
  }
}

spec fn alive_among(lots: SpecMap<Text, Lot>, variety_id: Str, variety: Variety, day: Int) -> Int {
  lots.entry_list().sum(entry => entry.value.alive_on(variety_id, variety, day))
}
