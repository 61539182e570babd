// Works out what a profiled run would have taken if software had made its checks.

part of profile

// What a software check costs for each operation. The usual three cycles are a test of the tags, a
// branch on that, and a branch on overflow or on the index.
pub data CheckPrices {
  add: u8 = 3,
  subtract: u8 = 3,
  multiply: u8 = 3,
  divide: u8 = 3,
  less: u8 = 3,
  equal: u8 = 3,
  get_field: u8 = 3,
  set_field: u8 = 3,
}

fn CheckPrices.of(self, operation: Operation) -> u8 {
  match operation {
    :add => @add
    :subtract => @subtract
    :multiply => @multiply
    :divide => @divide
    :less => @less
    :equal => @equal
    :get_field => @get_field
    :set_field => @set_field
  }
}

pub data Prices {
  program: CheckPrices = CheckPrices {},
  handlers: CheckPrices = CheckPrices {},  // These apply at any depth.

  // What software pays to reach its slow path. If it's none, that's the run's dispatch cost.
  slow_path: u16? = none,

  // Sites where a compiler would have dropped the check, which then costs 0. A place with no row
  // changes nothing, so one list serves many runs.
  known_sites: List<Location> = [],
}

// A known site dispatched, so its check couldn't have been dropped.
pub data NeededCheck { site: Location }

NeededCheck is Shown {
  fn text(self) -> Text { "{@site} dispatched, so it can't be a known site" }
}

// A saving is in cycles, and is negative where software would be faster.
pub data RowSaving { row: Row, saving: Int }
pub data PairSaving { pair: Pair, saving: Int }

pub data Pricing {
  by_row: List<RowSaving>,    // In the order of the profile's rows.
  by_pair: List<PairSaving>,  // In the order of the report's costs.
  total_saving: Int,
  software_cycles: Int,  // The run's cycles, plus the total saving.
}

// If any known site dispatched, this fails with the first of them in the order of the rows.
pub fn Profile.price(self, prices: Prices = Prices {}) -> Pricing fails NeededCheck {
  known = Set.of(prices.known_sites)
  if @rows.first_where(row => row.dispatched > 0 and known.has(row.site)) is some(row) {
    fail NeededCheck { site: row.site }
  }

  slow_path_extra = Int(prices.slow_path else @dispatch_cycles) - @dispatch_cycles
  by_row = @rows.map(row => {
    checks = if row.site.handler is none { prices.program } else { prices.handlers }
    check = if known.has(row.site) { 0 } else { checks.of(row.pair.operation) }
    saving = (row.direct + row.dispatched) * check + row.dispatched * slow_path_extra
    RowSaving { row, saving }
  })

  total_saving = by_row.sum(each => each.saving)
  Pricing {
    by_pair: add_up_by_pair(by_row),
    by_row,
    total_saving,
    software_cycles: @cycles + total_saving,
  }
}

fn add_up_by_pair(by_row: [RowSaving]) -> List<PairSaving> {
  var savings = Map<Pair, Int>()
  for priced in by_row { savings.get_or_insert(priced.row.pair, 0) += priced.saving }

  var by_pair = savings.map((pair, saving) => PairSaving { pair, saving })
  by_pair.sort_by_int(priced => index_of(priced.pair))
  by_pair
}
