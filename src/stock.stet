// Which of a variety's seed is still viable, and which of it may be lent.
import time { Date }
import ./seed { Packets, SomePackets, Variety }

// What's left on the shelf of one lot.
pub data Holding { lot: Text, harvested_on: Date, packets: Packets }

// A variety's seed as it stands on one day.
pub data Shelf { variety: Variety, today: Date, holdings: List<Holding> }

// Seed is viable for `viable_days` days, of which the day of its harvest is the first.
pub fn is_viable(variety: Variety, harvested_on: Date, day: Date) -> Bool {
  claim result == (day.day_number() < harvested_on.day_number() + variety.viable_days)

  time.days_between(harvested_on, day) < variety.viable_days
}

// The first day on which the seed isn't viable.
pub fn expires_on(variety: Variety, harvested_on: Date) -> Date {
  harvested_on.plus_days(variety.viable_days) else panic("no harvest is as late as the year 7000")
}

pub fn Shelf.viable_packets(self) -> Int {
  claim result == @alive_on(@today.day_number())

  @holdings.sum(held => if is_viable(@variety, held.harvested_on, @today) {
    held.packets
  } else {
    0
  })
}

pub fn Shelf.expired_packets(self) -> Int {
  @holdings.sum(held => held.packets) - @viable_packets()
}

// The packets on the shelf that will sprout on `day`. The claims count with this, which shares
// nothing with the code.
pub spec fn Shelf.alive_on(self, day: Int) -> Int {
  @holdings.sum(held => held.alive_on(@variety, day))
}

pub spec fn Holding.alive_on(self, variety: Variety, day: Int) -> Int {
  if day <= last_day(variety, @harvested_on) { @packets } else { 0 }
}

// The number of the last day on which the seed is viable.
pub spec fn last_day(variety: Variety, harvested_on: Date) -> Int {
  harvested_on.day_number() + variety.viable_days - 1
}

spec fn Shelf.last_day_of(self, held: Holding) -> Int { last_day(@variety, held.harvested_on) }

spec fn Shelf.could_fill(self, held: Holding, packets: Int) -> Bool {
  @today.day_number() <= @last_day_of(held) and held.packets >= packets
}

pub type ReserveUse = keep | release

// Returns the oldest viable lot that can fill the whole loan, so that what comes back has one
// parent. The reserve is the freshest seed on the shelf. If older seed could stand in for it, a
// large loan could take the only fresh lot, and leave a reserve that expires tomorrow.
pub fn Shelf.lot_to_lend(self, packets: SomePackets, reserve: ReserveUse) -> Holding? {
  claim if result is some(chosen) { @holdings.has(chosen) and @could_fill(chosen, packets) }

  claim if result is some(chosen) {
    every held in @holdings {
      if @could_fill(held, packets) { @last_day_of(chosen) <= @last_day_of(held) }
    }
  }

  // The loan leaves a full reserve today, and on each later day when its packets would have
  // counted.
  claim if reserve is :keep and result is some(chosen) {
    every day: Int {
      if day <= @last_day_of(chosen) { @alive_on(day) - packets >= @variety.reserve_packets }
    }
  }

  // A loan is refused only if no lot can spare it.
  claim if result is none {
    every held in @holdings {
      if @could_fill(held, packets) {
        reserve is :keep and @alive_on(@last_day_of(held)) - packets < @variety.reserve_packets
      }
    }
  }

  // So no seed is locked up beyond the reserve.
  claim if packets == 1 and @alive_on(@today.day_number()) > @variety.reserve_packets {
    result is not none
  }

  oldest = try @holdings
    .filter(held => held.packets >= packets and is_viable(@variety, held.harvested_on, @today))
    .min_by(held => held.harvested_on.day_number())

  as_fresh = @holdings.sum(
    held => if held.harvested_on.day_number() >= oldest.harvested_on.day_number() {
      held.packets
    } else {
      0
    }
  )
  if reserve is :release or as_fresh - packets >= @variety.reserve_packets { oldest } else { none }
}
