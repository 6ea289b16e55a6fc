// Which of a variety's seed is still viable.
import time { Date }
import ./seed { Packets, Variety }

// What's left on the shelf of one lot.
pub data Holding { lot: Text, harvested_on: Date, packets: Packets }

// A variety's seed as it stands on one day.
pub data Shelf { variety: Variety, today: Date, holdings: List<Holding> }

// Seed is viable for `viable_days` days, of which the day of its harvest is the first.
pub fn is_viable(variety: Variety, harvested_on: Date, day: Date) -> Bool {
  claim result == (day.day_number() < harvested_on.day_number() + variety.viable_days)

  time.days_between(harvested_on, day) < variety.viable_days
}

// The first day on which the seed isn't viable.
pub fn expires_on(variety: Variety, harvested_on: Date) -> Date {
  harvested_on.plus_days(variety.viable_days) else panic("no harvest is as late as the year 7000")
}

pub fn Shelf.viable_packets(self) -> Int {
  @holdings.sum(held => if is_viable(@variety, held.harvested_on, @today) {
    held.packets
  } else {
    0
  })
}

pub fn Shelf.expired_packets(self) -> Int {
  @holdings.sum(held => held.packets) - @viable_packets()
}
