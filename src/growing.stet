// Whether a returned generation was grown well enough to join the stock.
import json { Json }
import time { Date }
import ./seed { Meters, Packets, Plants, Variety }

// What a member says of the seed that they bring back. None means that they kept no record.
pub data Report { packets: Packets, harvested_on: Date, plants: Plants?, isolation_meters: Meters? }
pub Report is Json

// A minimum is kept with its shortfall, since a curator may change it later.
pub type Shortfall =
  | no_seed
  | plants_not_recorded
  | too_few_plants(needed: Plants)
  | isolation_not_recorded
  | too_little_isolation(needed: Meters)
  | no_seed_received  // A curator's count finds this one, and never a report.

// Returns every reason why the seed can't join the stock, so it passes if there are none.
pub fn shortfalls(variety: Variety, report: Report) -> List<Shortfall> {
  claim result.is_empty()
    == (report.packets > 0
      and report.plants is some(plants)
      and plants >= variety.min_plants
      and report.isolation_meters is some(meters)
      and meters >= variety.min_isolation_meters)

  // The member is told of each thing that was wrong, and of nothing that wasn't.
  claim every shortfall: Shortfall {
    result.has(shortfall) == is_true_of(shortfall, variety, report)
  }

  var found = List<Shortfall>()
  if report.packets == 0 { found.push(:no_seed) }
  match report.plants {
    none => found.push(:plants_not_recorded)
    some(plants) => if plants < variety.min_plants {
      found.push(:too_few_plants(variety.min_plants))
    }
  }

  match report.isolation_meters {
    none => found.push(:isolation_not_recorded)
    some(meters) => if meters < variety.min_isolation_meters {
      found.push(:too_little_isolation(variety.min_isolation_meters))
    }
  }

  found
}

spec fn is_true_of(shortfall: Shortfall, variety: Variety, report: Report) -> Bool {
  match shortfall {
    :no_seed => report.packets == 0
    :plants_not_recorded => report.plants is none
    :too_few_plants(needed) =>
      needed == variety.min_plants and report.plants is some(plants) and plants < needed
    :isolation_not_recorded => report.isolation_meters is none
    :too_little_isolation(needed) => needed == variety.min_isolation_meters
      and report.isolation_meters is some(meters)
      and meters < needed
    :no_seed_received => false
  }
}

// A code for programs, and a sentence for the member.
pub fn Shortfall.explain(self) -> (Text, Text) {
  match self {
    :no_seed => ("no_seed", "No seed was returned.")
    :plants_not_recorded =>
      ("plants_not_recorded", "There's no record of how many plants were grown.")
    :too_few_plants(needed) =>
      ("too_few_plants", "This variety needs at least {needed} parent plants to stay healthy.")
    :isolation_not_recorded =>
      ("isolation_not_recorded", "There's no record of the isolation that was kept.")
    :too_little_isolation(needed) => (
      "too_little_isolation",
      "This variety has to be at least {needed.text().without_trailing_zeros()} m from related plants, or it may cross.",
    )
    :no_seed_received =>
      ("no_seed_received", "A curator counted this return, and found no seed in it.")
  }
}
