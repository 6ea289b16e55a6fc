// Counting a variety's seed. The code finds its lots by an index, and the claims add up the whole
// table, so a lot that's missed or counted twice fails the proof.
part of state

// The stored packets of a variety that will sprout on `day`.
pub spec fn State.alive_on(self, variety_id: Str, variety: Variety, day: Int) -> Int {
  @lots.sum(lot => lot.alive_on(variety_id, variety, day))
}

spec fn Lot.alive_on(self, variety_id: Str, variety: Variety, day: Int) -> Int {
  if @variety == variety_id and day < @harvested_on.day_number() + variety.viable_days {
    @received - @lent - @written_off
  } else {
    0
  }
}

// The holdings are in the order that their lots arrived.
pub fn State.shelf(self, variety_id: Str, variety: Variety, today: Date) -> Shelf {
  claim result.variety == variety and result.today == today
  claim every held in result.holdings {
    @lots.row(held.lot) is some(lot)
      and lot.variety == variety_id
      and lot.harvested_on == held.harvested_on
      and lot.left() == held.packets
  }

  // Each of the variety's lots that has seed left is there exactly once.
  claim every id: Text {
    if @lots.row(id) is some(lot) and lot.variety == variety_id and lot.left() > 0 {
      result.holdings.count(held => held.lot == id) == 1
    }
  }

  claim every day: Int { result.alive_on(day) == @alive_on(variety_id, variety, day) } by {
    same_total(@lots.contents(), result.holdings, variety_id, variety, day)
  }

  var holdings = List<Holding>()
  for row in @lots.all_with_key(it => it.on_shelf, variety_id) {
    lot = row.value()
    holdings.push(Holding { lot: row.key(), harvested_on: lot.harvested_on, packets: lot.left() })
  }

  Shelf { variety, today, holdings }
}

// Holdings that match a variety's lots one for one add up to the same as those lots do.
proof fn same_total(
  lots: SpecMap<Text, Lot>,
  holdings: [Holding],
  variety_id: Str,
  variety: Variety,
  day: Int,
) {
  require every held in holdings {
    lots.get(held.lot) is some(lot)
      and lot.variety == variety_id
      and lot.harvested_on == held.harvested_on
      and lot.left() == held.packets
  }

  require holdings.all_distinct(held => held.lot)
  require every id: Text {
    if lots.get(id) is some(lot) and lot.variety == variety_id and lot.left() > 0 {
      any held in holdings { held.lot == id }
    }
  }

  claim holdings.sum(held => held.alive_on(variety, day))
    == alive_among(lots, variety_id, variety, day)
  decreases holdings.size

  if holdings.last() is some(held) {
    same_total(lots.without(held.lot), holdings[..holdings.size - 1], variety_id, variety, day)
  }
}

spec fn alive_among(lots: SpecMap<Text, Lot>, variety_id: Str, variety: Variety, day: Int) -> Int {
  lots.entry_list().sum(entry => entry.value.alive_on(variety_id, variety, day))
}
