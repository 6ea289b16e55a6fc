// How much of a variety's seed is viable on a day. The code finds its lots by an index, and the
// claims add up the whole table, so a lot that's missed or added twice fails the proof.
part of state

// The stored packets of a variety that will sprout on `day`.
pub spec fn State.alive_on(self, variety_id: Str, variety: Variety, day: Int) -> Int {
  @lots.sum(lot => lot.alive_on(variety_id, variety, day))
}

spec fn Lot.alive_on(self, variety_id: Str, variety: Variety, day: Int) -> Int {
  if @variety == variety_id and @sprouts_on(variety, day) {
    @received - @lent - @written_off
  } else {
    0
  }
}

pub spec fn Lot.sprouts_on(self, variety: Variety, day: Int) -> Bool {
  not stock.has_failed(@deciding_test) and day <= @last_day(variety)
}

pub spec fn Lot.last_day(self, variety: Variety) -> Int {
  stock.last_day(variety, @harvested_on, @deciding_test)
}

spec fn Lot.is_held_as(self, held: Holding, variety: Variety) -> Bool {
  held.life.last_day == @last_day(variety)
    and held.life.has_failed == stock.has_failed(@deciding_test)
    and held.packets == @received - @lent - @written_off
}

// The holdings are in the order that their lots arrived.
pub fn State.shelf(self, variety_id: Str, variety: Variety, today: Date) -> Shelf {
  claim result.variety == variety and result.today == today
  claim every held in result.holdings {
    @lots.row(held.lot) is some(lot) and lot.variety == variety_id and lot.is_held_as(held, variety)
  }

  // Each of the variety's lots that has seed left is there exactly once.
  claim every id: Text {
    if @lots.row(id) is some(lot) and lot.variety == variety_id and lot.left() > 0 {
      result.holdings.count(held => held.lot == id) == 1
    }
  }

  claim every day: Int { result.alive_on(day) == @alive_on(variety_id, variety, day) } by {
    same_total(@lots.contents(), result.holdings, variety_id, variety, day)
  }

  var holdings = List<Holding>()
  for row in @lots.all_with_key(it => it.on_shelf, variety_id) {
    lot = row.value()
    holdings.push(Holding { lot: row.key(), life: lot.life(variety), packets: lot.left() })
  }

  prove holdings.all_distinct(held => held.lot)
  Shelf { variety, today, holdings }
}

// Whether the lot's variety has a full reserve of seed that expires no sooner than the lot. It's
// for the rules, so it doesn't use the shelf that the routes lend from.
fn State.has_reserve_lasting_as_long_as(self, lot: Lot, variety: Variety) -> Bool {
  claim result
    == (@alive_on(lot.variety, variety, lot.last_day(variety)) >= variety.reserve_packets)

  last_day = lot.life(variety).last_day
  prove @alive_on(lot.variety, variety, last_day)
    == alive_among(@lots.contents(), lot.variety, variety, last_day)
  var found = 0
  spec var uncounted = @lots.contents()
  for row in @lots.all_with_key(it => it.on_shelf, lot.variety) {
    invariant found + alive_among(uncounted, lot.variety, variety, last_day)
      == alive_among(@lots.contents(), lot.variety, variety, last_day)
    invariant every id: Text {
      if _rest.rows_left().has(id) {
        identical(uncounted.get(id), @lots.row(id))
      } else {
        if uncounted.get(id) is some(other) { other.alive_on(lot.variety, variety, last_day) == 0 }
      }
    }

    prove alive_among(uncounted, lot.variety, variety, last_day) >= 0
    if found >= variety.reserve_packets { return true }
    other = row.value()
    if other.life(variety).includes(last_day) { found += other.left() }
    spec uncounted = uncounted.without(row.key())
  }

  found >= variety.reserve_packets
}

// Holdings that match a variety's lots one for one add up to the same as those lots do.
proof fn same_total(
  lots: SpecMap<Text, Lot>,
  holdings: [Holding],
  variety_id: Str,
  variety: Variety,
  day: Int,
) {
  require every held in holdings {
    lots.get(held.lot) is some(lot) and lot.variety == variety_id and lot.is_held_as(held, variety)
  }

  require holdings.all_distinct(held => held.lot)
  require every id: Text {
    if lots.get(id) is some(lot) and lot.variety == variety_id and lot.left() > 0 {
      any held in holdings { held.lot == id }
    }
  }

  claim holdings.sum(held => held.alive_on(day)) == alive_among(lots, variety_id, variety, day)
  decreases holdings.size

  if holdings.last() is some(held) {
    same_total(lots.without(held.lot), holdings[..holdings.size - 1], variety_id, variety, day)
  }
}

spec fn alive_among(lots: SpecMap<Text, Lot>, variety_id: Str, variety: Variety, day: Int) -> Int {
  lots.entry_list().sum(entry => entry.value.alive_on(variety_id, variety, day))
}
