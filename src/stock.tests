const kale = Variety {
  name: "Kale",
  min_plants: 20,
  min_isolation_meters: 50,
  viable_days: 10,
  reserve_packets: 5,
}

fn march(day: Int) -> Date { Date.of(2027, 3, day) else panic("March has that day") }

// Kale on March 20, from each lot's day of harvest in March and its packets.
fn shelf(lots: [(Int, Packets)]) -> Shelf {
  holdings =
    lots.map(((day, packets)) => Holding { lot: "{day}", harvested_on: march(day), packets })
  Shelf { variety: kale, today: march(20), holdings }
}

test "seed is viable until the day that it expires" {
  expect expires_on(kale, march(1)) == march(11)
  expect is_viable(kale, march(1), march(10)) and not is_viable(kale, march(1), march(11))
}

test "viable and expired packets are counted apart" {
  mixed = shelf([(11, 2), (10, 30), (20, 4)])
  expect mixed.viable_packets() == 6 and mixed.expired_packets() == 30
  expect shelf([]).viable_packets() == 0
}
