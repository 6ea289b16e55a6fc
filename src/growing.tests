const kale = Variety {
  name: "Kale",
  min_plants: 20,
  min_isolation_meters: 50,
  viable_days: 365,
  reserve_packets: 5,
}

fn judged(
  plants: Plants?,
  isolation_meters: Meters?,
  packets: Packets = 3,
  variety: Variety = kale,
) -> List<Shortfall> {
  harvested_on = Date.of(2027, 9, 1) else panic("that's a date")
  shortfalls(variety, Report { packets, harvested_on, plants, isolation_meters })
}

expect judged(20, 50).is_empty()
expect judged(19, 50) == [:too_few_plants(20)]
expect judged(20, 49.99) == [:too_little_isolation(50)]
expect judged(none, 50) == [:plants_not_recorded]
expect judged(0, none, packets: 0) == [:no_seed, :too_few_plants(20), :isolation_not_recorded]

test "the record is needed even if the variety needs no isolation" {
  selfing = Variety { ..kale, min_isolation_meters: 0 }
  expect judged(20, 0, variety: selfing).is_empty()
  expect judged(20, none, variety: selfing) == [:isolation_not_recorded]
}

test "a reason names the minimum that was missed" {
  expect Shortfall.too_few_plants(20).explain().1.contains("at least 20 parent plants")
  expect Shortfall.too_little_isolation(50).explain().1.contains("at least 50 m")
}
