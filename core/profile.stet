// Where a run's checks were made, and what each of them cost.

part pricing

import ./image { Image, Location }
import ./instruction { Operation }
import ./meter { Meter }
import ./sites { Figures }
import ./table { Pair, index_of }

// What one checked instruction cost with one pair of tags. The figures mean what a Cost's do.
pub data Row {
  site: Location,
  pair: Pair,
  direct: Int,
  dispatched: Int,
  cycles: Int,
  inclusive_cycles: Int,
}

pub type Profile {
  // One for each site and pair that ran, in order of site, left tag and right tag. The program's
  // sites come first, and then each handler's.
  pub readonly rows: List<Row>,

  // The run's total, and what each of its dispatches cost.
  pub readonly cycles: Int,
  pub readonly dispatch_cycles: u16,
}

pub Profile is Equal

// The meter has to have finished.
pub fn from_meter(meter: Meter, image: Image, dispatch_cycles: u16) -> Profile {
  rows = meter.sites.in_order().map(tally => {
    Figures { direct, dispatched, cycles, inclusive_cycles } = tally.value
    site = image.location(tally.key.at)
    Row { site, pair: tally.key.pair, direct, dispatched, cycles, inclusive_cycles }
  })

  Profile { rows, cycles: meter.cycles, dispatch_cycles }
}
