const kale = Variety {
  name: "Kale",
  min_plants: 20,
  min_isolation_meters: 50,
  viable_days: 10,
  reserve_packets: 5,
  retest_days: 4,
}

fn march(day: Int) -> Date { Date.of(2027, 3, day) else panic("March has that day") }

fn harvested(day: Int, deciding: Finding? = none) -> Life { life(kale, march(day), deciding) }

// Kale on March 20, from each lot's day of harvest in March and its packets.
fn shelf(lots: [(Int, Packets)]) -> Shelf {
  holdings = lots.map(((day, packets)) => Holding { lot: "{day}", life: harvested(day), packets })
  Shelf { variety: kale, today: march(20), holdings }
}

test "seed is viable until the day that it expires" {
  expect harvested(1).expires_on() == march(11)
  expect harvested(1).includes(march(10).day_number())
  expect not harvested(1).includes(march(11).day_number())
}

test "a pass never shortens a lot's life, and a failure never lengthens it" {
  for (day, passed, expiry) in [
    (2, true, 11),
    (8, true, 12),
    (20, true, 24),
    (2, false, 2),
    (20, false, 11),
  ] {
    expect harvested(1, Finding { tested_on: march(day), passed }).expires_on() == march(expiry)
  }
}

test "viable and expired packets are counted apart" {
  mixed = shelf([(11, 2), (10, 30), (20, 4)])
  expect mixed.viable_packets() == 6 and mixed.expired_packets() == 30
  expect shelf([]).viable_packets() == 0
}

test "a variety is short when it falls below its reserve, and lost when nothing is viable" {
  cases: List<(List<(Int, Packets)>, Int, Int)> = [
    ([], 20, 20),
    ([(10, 9)], 20, 20),
    ([(11, 4)], 20, 21),
    ([(11, 5)], 21, 21),
    ([(18, 2), (12, 9), (15, 3)], 25, 28),
    ([(18, 2), (12, 9), (15, 2)], 22, 28),
  ]

  for (lots, short, lost) in cases {
    expect shelf(lots).short_on() == march(short) and shelf(lots).lost_on() == march(lost)
  }

  expect Shelf { ..shelf([]), variety: Variety { ..kale, reserve_packets: 0 } }.short_on() is none
}

fn lent_from(lots: [(Int, Packets)], packets: SomePackets, reserve: ReserveUse = :keep) -> Text? {
  shelf(lots).lot_to_lend(packets, reserve)?.lot
}

test "of the viable lots that can fill the loan, the first to expire goes first" {
  lots: List<(Int, Packets)> = [(18, 9), (10, 9), (12, 2), (15, 4)]
  expect lent_from(lots, 2) == "12" and lent_from(lots, 3) == "15"
  expect lent_from(lots, 5) is none and lent_from([], 1, :release) is none
}

test "of lots from one day, the first to arrive goes first, and all count toward the reserve" {
  twins = Shelf {
    ..shelf([]),
    holdings: ["first", "second"].map(lot => Holding { lot, life: harvested(15), packets: 4 }),
  }

  expect twins.lot_to_lend(3, :keep)?.lot == "first" and twins.lot_to_lend(4, :keep) is none
}

test "expired seed doesn't count toward the reserve, and isn't released" {
  expect lent_from([(10, 100), (15, 6)], 1) == "15"
  expect lent_from([(10, 100), (15, 6)], 2) is none
  expect lent_from([(10, 100), (15, 6)], 6, :release) == "15"
  expect lent_from([(10, 100)], 1, :release) is none
}

test "a large loan can't leave a reserve of seed that's about to expire" {
  expect lent_from([(11, 5), (20, 10)], 10) is none
  expect lent_from([(11, 5), (20, 10)], 10, :release) == "20"
}
