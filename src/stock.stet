// Which of a variety's seed is still viable, and which of it may be lent.
import time { Date }
import ./seed { Packets, SomePackets, Variety }

// What a lot's deciding test found.
pub data Finding { tested_on: Date, passed: Bool }

// How long a lot's seed is viable. `last_day` is a day's number.
pub data Life { last_day: Int, has_failed: Bool }

// What's left on the shelf of one lot.
pub data Holding { lot: Text, life: Life, packets: Packets }

// A variety's seed as it stands on one day.
pub data Shelf { variety: Variety, today: Date, holdings: List<Holding> }

pub fn life(variety: Variety, harvested_on: Date, deciding: Finding?) -> Life {
  claim result.last_day == last_day(variety, harvested_on, deciding)
  claim result.has_failed == has_failed(deciding)

  ordinary = harvested_on.day_number() + variety.viable_days
  expiry = match deciding {
    none => ordinary
    some(Finding { tested_on, passed: true }) =>
      max(ordinary, tested_on.day_number() + variety.retest_days)
    some(Finding { tested_on, passed: false }) => min(ordinary, tested_on.day_number())
  }

  Life { last_day: expiry - 1, has_failed: deciding?.passed == false }
}

// The number of the last day on which the seed is viable. The day of the harvest is the first of
// its `viable_days`, and the day of a pass is the first of its `retest_days`.
pub spec fn last_day(variety: Variety, harvested_on: Date, deciding: Finding?) -> Int {
  untested = harvested_on.day_number() + variety.viable_days - 1
  Finding { tested_on, passed } = deciding else return untested
  if passed {
    return max(untested, tested_on.day_number() + variety.retest_days - 1)
  }

  min(untested, tested_on.day_number() - 1)
}

pub spec fn has_failed(deciding: Finding?) -> Bool { deciding is some(found) and not found.passed }

// Failed seed has expired by the day of its test, but the clock could be set back to before that.
pub fn Life.includes(self, day: Int) -> Bool { not @has_failed and day <= @last_day }

pub fn Life.expires_on(self) -> Date { date_of(@last_day + 1) }

fn date_of(day: Int) -> Date {
  claim result.day_number() == day

  Date.from_day_number(
    time.DayNumber.of(day) else panic("no harvest or test is as late as the year 7000")
  )
}

fn Shelf.viable_on(self, day: Int) -> Int {
  claim result == @alive_on(day)

  @holdings.sum(held => if held.life.includes(day) { held.packets } else { 0 })
}

pub fn Shelf.viable_packets(self) -> Int {
  claim result == @alive_on(@today.day_number())

  @viable_on(@today.day_number())
}

pub fn Shelf.expired_packets(self) -> Int {
  @holdings.sum(held => held.packets) - @viable_packets()
}

// The first day from today on with fewer viable packets than the reserve.
pub fn Shelf.short_on(self) -> Date? {
  claim (result is none) == (@variety.reserve_packets == 0)
  claim if result is some(date) { @falls_below(@variety.reserve_packets, date.day_number()) }

  date_of(@first_day_below(try SomePackets.of(@variety.reserve_packets)))
}

// The first day from today on with no viable packets.
pub fn Shelf.lost_on(self) -> Date {
  claim @falls_below(1, result.day_number())

  date_of(@first_day_below(1))
}

// The viable stock only shrinks as days pass, so this is a binary search.
fn Shelf.first_day_below(self, packets: SomePackets) -> Int {
  claim @falls_below(packets, result)

  var low: Int = @today.day_number(), high = low
  for held in @holdings { high = max(high, held.life.last_day + 1) }
  while low < high {
    invariant @today.day_number() <= low <= high and @alive_on(high) < packets
    invariant low == @today.day_number() or @alive_on(low - 1) >= packets

    middle = low + (high - low) / 2
    if @viable_on(middle) < packets { high = middle } else { low = middle + 1 }
  }

  prove every day: Int {
    if day >= low { @alive_on(day) <= @alive_on(low) }
  }

  prove every day: Int {
    if day < low { @alive_on(day) >= @alive_on(low - 1) }
  }

  low
}

// Whether the days from today on with fewer than so many viable packets are just those from
// `first`.
pub spec fn Shelf.falls_below(self, packets: Int, first: Int) -> Bool {
  first >= @today.day_number() and every day: Int {
    if day >= @today.day_number() { (@alive_on(day) < packets) == (day >= first) }
  }
}

// The packets on the shelf that will sprout on `day`. The claims count with this, which shares
// nothing with the code.
pub spec fn Shelf.alive_on(self, day: Int) -> Int { @holdings.sum(held => held.alive_on(day)) }

pub spec fn Holding.alive_on(self, day: Int) -> Int {
  if not @life.has_failed and day <= @life.last_day { @packets } else { 0 }
}

spec fn Shelf.could_fill(self, held: Holding, packets: Int) -> Bool {
  held.alive_on(@today.day_number()) >= packets
}

pub type ReserveUse = keep | release

// Of the viable lots that can fill the whole loan, so that what comes back has one parent, returns
// the one that expires first. The reserve is the seed that expires last. If other seed could stand
// in for it, a large loan could take the only lasting lot, and leave a reserve that expires
// tomorrow.
pub fn Shelf.lot_to_lend(self, packets: SomePackets, reserve: ReserveUse) -> Holding? {
  claim if result is some(chosen) { @holdings.has(chosen) and @could_fill(chosen, packets) }

  claim if result is some(chosen) {
    every held in @holdings {
      if @could_fill(held, packets) { chosen.life.last_day <= held.life.last_day }
    }
  }

  // The loan leaves a full reserve today, and on each later day when its packets would have
  // counted.
  claim if reserve is :keep and result is some(chosen) {
    every day: Int {
      if day <= chosen.life.last_day { @alive_on(day) - packets >= @variety.reserve_packets }
    }
  }

  // A loan is refused only if no lot can spare it.
  claim if result is none {
    every held in @holdings {
      if @could_fill(held, packets) {
        reserve is :keep and @alive_on(held.life.last_day) - packets < @variety.reserve_packets
      }
    }
  }

  // So no seed is locked up beyond the reserve.
  claim if packets == 1 and @alive_on(@today.day_number()) > @variety.reserve_packets {
    result is not none
  }

  today = @today.day_number()
  first_to_expire = try @holdings
    .filter(held => held.packets >= packets and held.life.includes(today))
    .min_by(held => held.life.last_day)

  lasting_as_long = @viable_on(first_to_expire.life.last_day)
  if reserve is :release or lasting_as_long - packets >= @variety.reserve_packets {
    first_to_expire
  } else {
    none
  }
}
