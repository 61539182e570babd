// Works out what a profiled run would have taken if software had made its checks.

part of profile

// What a software check costs for each operation. The usual three cycles are a test of the tags, a
// branch on that, and a branch on overflow or on the index.
pub data CheckPrices {
  add: u8 = 3,
  subtract: u8 = 3,
  multiply: u8 = 3,
  divide: u8 = 3,
  less: u8 = 3,
  equal: u8 = 3,
  get_field: u8 = 3,
  set_field: u8 = 3,
}

fn CheckPrices.of(self, operation: Operation) -> u8 {
  match operation {
    :add => @add
    :subtract => @subtract
    :multiply => @multiply
    :divide => @divide
    :less => @less
    :equal => @equal
    :get_field => @get_field
    :set_field => @set_field
  }
}

pub data Prices {
  program: CheckPrices = CheckPrices {},
  handlers: CheckPrices = CheckPrices {},  // These apply at any depth.

  // What software pays to reach its slow path. If it's none, that's the run's dispatch cost.
  slow_path: u16? = none,

  // Sites where a compiler would have dropped the check, which then costs 0. A place with no row
  // changes nothing, so one list serves many runs.
  known_sites: List<Location> = [],
}

// A known site dispatched, so its check couldn't have been dropped.
pub data NeededCheck { site: Location }

NeededCheck is Shown {
  fn text(self) -> Text { "{@site} dispatched, so it can't be a known site" }
}

// A saving is in cycles, and is negative where software would be faster.
pub data RowSaving { row: Row, saving: Int }
pub data PairSaving { pair: Pair, saving: Int }

pub data Pricing {
  by_row: List<RowSaving>,    // In the order of the profile's rows.
  by_pair: List<PairSaving>,  // In the order of the report's costs.
  total_saving: Int,
  software_cycles: Int,  // The run's cycles, plus the total saving.
}

spec fn Prices.omits_a_needed_check(self, row: Row) -> Bool {
  row.dispatched > 0 and @known_sites.has(row.site)
}

spec fn Prices.saving(self, row: Row, dispatch_cycles: Int) -> Int {
  listed = if row.site.handler is not none { @handlers } else { @program }
  in_order = [
    listed.add,
    listed.subtract,
    listed.multiply,
    listed.divide,
    listed.less,
    listed.equal,
    listed.get_field,
    listed.set_field,
  ]
  check = if @known_sites.has(row.site) { 0 } else { Int(in_order[Int(row.pair.operation)]) }
  slow_path = if @slow_path is some(cycles) { Int(cycles) } else { dispatch_cycles }
  (row.direct + row.dispatched) * check + row.dispatched * (slow_path - dispatch_cycles)
}

// Whether there's one saving for each pair that has a row, in order, and it's that of its rows.
spec fn are_by_pair(by_pair: [PairSaving], by_row: [RowSaving]) -> Bool {
  (every j in 0..by_pair.size {
    every i in 0..j { index_of(by_pair[i].pair) < index_of(by_pair[j].pair) }
  })
    and (every pair: Pair {
      by_pair.any(priced => priced.pair == pair) == by_row.any(priced => priced.row.pair == pair)
    })
    and every whole in by_pair {
      whole.saving
        == by_row.sum(priced => if priced.row.pair == whole.pair { priced.saving } else { 0 })
    }
}

// If any known site dispatched, this fails with the first of them in the order of the rows.
pub fn Profile.price(self, prices: Prices = Prices {}) -> Pricing fails NeededCheck {
  claim terminates
  claim fails == @rows.any(row => prices.omits_a_needed_check(row))
  claim if fails needed {
    @rows.find_where(row => prices.omits_a_needed_check(row)) is some(first)
      and needed.site == @rows[first].site
  }

  claim if succeeds {
    result.by_row.size == @rows.size and every number, priced in result.by_row {
      priced.row == @rows[number] and priced.saving == prices.saving(priced.row, @dispatch_cycles)
    }
  }

  // Nothing is lost, or counted twice.
  claim if succeeds {
    are_by_pair(result.by_pair, result.by_row)
      and result.by_row.sum(priced => priced.saving) == result.total_saving
      and result.by_pair.sum(priced => priced.saving) == result.total_saving
      and result.software_cycles == @cycles + result.total_saving
  }

  // Hardware gets no credit for a check that software wouldn't make, and only a cheaper slow path
  // can put software ahead.
  claim if succeeds {
    every priced in result.by_row {
      (not prices.known_sites.has(priced.row.site) or priced.saving == 0)
        and (priced.saving >= 0 or prices.slow_path is some(cycles) and cycles < @dispatch_cycles)
    }
  }

  known = Set.of(prices.known_sites)
  if @rows.first_where(row => row.dispatched > 0 and known.has(row.site)) is some(row) {
    fail NeededCheck { site: row.site }
  }

  slow_path_extra = Int(prices.slow_path else @dispatch_cycles) - @dispatch_cycles
  by_row = @rows.map(row => {
    checks = if row.site.handler is none { prices.program } else { prices.handlers }
    check = if known.has(row.site) { 0 } else { checks.of(row.pair.operation) }
    saving = (row.direct + row.dispatched) * check + row.dispatched * slow_path_extra
    RowSaving { row, saving }
  })

  total_saving = by_row.sum(priced => priced.saving)
  Pricing {
    by_pair: add_up_by_pair(by_row),
    by_row,
    total_saving,
    software_cycles: @cycles + total_saving,
  }
}

fn add_up_by_pair(by_row: [RowSaving]) -> List<PairSaving> {
  claim are_by_pair(result, by_row)
  claim result.sum(priced => priced.saving) == by_row.sum(priced => priced.saving)

  var savings = Map<Pair, Int>()
  for done, priced in by_row {
    invariant savings.values().sum() == by_row[..done].sum(earlier => earlier.saving)
    invariant every pair: Pair {
      savings.has(pair) == by_row[..done].any(earlier => earlier.row.pair == pair)
        and (savings.get(pair) else 0)
          == by_row[..done].sum(earlier => if earlier.row.pair == pair {
            earlier.saving
          } else {
            0
          })
    }

    savings.get_or_insert(priced.row.pair, 0) += priced.saving
  }

  var by_pair = savings.map((pair, saving) => PairSaving { pair, saving })
  by_pair.sort_by_int(priced => index_of(priced.pair))
  by_pair
}
