// Where a run's checks were made, and what each of them cost.

part pricing

import ./figures { Figure }
import ./image { Image, keeps_order }
import ./instruction { Operation }
import ./location { Location }
import ./meter { Cost, Meter }
import ./table { Pair, index_of }

// What one checked instruction cost with one pair of tags. The figures mean what a Cost's do.
pub data Row {
  site: Location,
  pair: Pair,
  direct: Int,
  dispatched: Int,
  cycles: Int,
  inclusive_cycles: Int,
}

pub type Profile {
  // One for each site and pair that ran, in order of site, left tag and right tag. The program's
  // sites come first, and then each handler's.
  pub readonly rows: List<Row>,

  // The run's total, and what each of its dispatches cost.
  pub readonly cycles: Int,
  pub readonly dispatch_cycles: u16,
}
  claim every row in @rows {
    row.direct >= 0 and row.dispatched >= 0 and 0 < row.direct + row.dispatched <= row.cycles
  }

  // So no site and pair has two rows.
  claim every j in 0..@rows.size {
    every i in 0..j { @rows[i].is_before(@rows[j]) }
  }

pub Profile is Equal

// A site only has one operation, so its pairs are in order of left tag and right tag.
spec fn Row.is_before(self, other: Row) -> Bool {
  @site.is_before(other.site) or @site == other.site and index_of(@pair) < index_of(other.pair)
}

spec fn Row.get(self, figure: Figure) -> Int {
  match figure {
    :direct => @direct
    :dispatched => @dispatched
    :cycles => @cycles
  }
}

// One figure of one pair, added up over its rows.
spec fn Profile.total(self, pair: Pair, figure: Figure) -> Int {
  @rows.sum(row => if row.pair == pair { row.get(figure) } else { 0 })
}

pub spec fn Profile.direct(self, pair: Pair) -> Int { @total(pair, :direct) }
pub spec fn Profile.dispatched(self, pair: Pair) -> Int { @total(pair, :dispatched) }
pub spec fn Profile.charged(self, pair: Pair) -> Int { @total(pair, :cycles) }

// Whether this is the profile of a run with these figures, with nothing lost or counted twice.
pub spec fn accounts_for(
  profile: Profile,
  costs: [Cost],
  cycles: Int,
  dispatch_cycles: Int,
) -> Bool {
  profile.cycles == cycles
    and profile.dispatch_cycles == dispatch_cycles
    and (every row in profile.rows { costs.any(cost => cost.pair == row.pair) })
    and every cost in costs {
      profile.direct(cost.pair) == cost.direct
        and profile.dispatched(cost.pair) == cost.dispatched
        and profile.charged(cost.pair) == cost.cycles
    }
}

pub proof fn is_charged(profile: Profile) {
  claim every row in profile.rows { profile.charged(row.pair) > 0 }
}

// The meter has to have finished.
pub fn from_meter(meter: Meter, image: Image, dispatch_cycles: u16) -> Profile {
  claim result.cycles == meter.cycles and result.dispatch_cycles == dispatch_cycles
  claim every pair: Pair {
    every figure: Figure {
      result.total(pair, figure) == meter.sites.total(pair, figure)
    }
  }

  tallies = meter.sites.in_order()
  rows = tallies.map(tally => Row {
    site: image.location(tally.key.at),
    pair: tally.key.pair,
    direct: tally.value.direct,
    dispatched: tally.value.dispatched,
    cycles: tally.value.cycles(),
    inclusive_cycles: tally.value.inclusive_cycles(),
  })

  prove every j in 0..rows.size {
    every i in 0..j { rows[i].is_before(rows[j]) }
  } by {
    keeps_order(image, tallies[i].key.at, tallies[j].key.at)
  }

  Profile { rows, cycles: meter.cycles, dispatch_cycles }
}
