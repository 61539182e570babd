// Prices worked examples and generated runs.
import random { Rng }
import tagged {
  CheckPrices, NeededCheck, Options, Prices, Pricing, Profile, ProfiledFault, ProfiledRun,
}
import ./agreement { any_sample }
import ./helpers { fault_of, in_handler, in_program, load, ones, overflowing, wrapping }

fn overflow_profile() -> Profile { load(wrapping).run_profiled(overflowing).profile }

fn row_savings(pricing: Pricing) -> List<Int> { pricing.by_row.map(priced => priced.saving) }

fn check_prices(prices: [u8; 8]) -> CheckPrices {
  [add, subtract, multiply, divide, less, equal, get_field, set_field] = prices
  CheckPrices { add, subtract, multiply, divide, less, equal, get_field, set_field }
}

test "with no prices given, each check costs 3" {
  pricing = overflow_profile().price()
  expect row_savings(pricing) == [3, 3, 3, 3]
  expect pricing.total_saving == 12 and pricing.software_cycles == 35
}

test "one profile is priced again, and a cheap slow path makes the saving negative" {
  profile = overflow_profile()
  program = CheckPrices { add: 4, less: 2 }
  dear = profile.price(Prices { program, handlers: CheckPrices { add: 1 }, slow_path: 10 })
  expect row_savings(dear) == [11, 11, 2, 8]
  expect dear.by_pair.map(priced => "{priced.pair}: {priced.saving}")
    == ["add 0 0: 11", "add 2 0: 19", "less 0 0: 2"]
  expect dear.total_saving == 32 and dear.software_cycles == 55

  free = check_prices([0; 8])
  cheap = profile.price(Prices { program: free, handlers: free, slow_path: 0 })
  expect row_savings(cheap) == [-3, -3, 0, -3]
  expect cheap.total_saving == -9 and cheap.software_cycles == 14
}

test "a fault's profile is priced like any other, even if it has no rows" {
  processor = load(wrapping)
  pricing = fault_of(processor, overflowing, Options { max_cycles: 10 }).profile.price()
  expect pricing.total_saving == 6 and pricing.software_cycles == 16
  expect fault_of(processor, overflowing, Options { max_cycles: 3 }).profile.price()
    == Pricing { by_row: [], by_pair: [], total_saving: 0, software_cycles: 0 }
}

test "the dearest prices are exact" {
  dearest = check_prices([255; 8])
  pricing =
    overflow_profile().price(Prices { program: dearest, handlers: dearest, slow_path: 65_535 })
  expect row_savings(pricing) == [65_787, 65_787, 255, 65_787]
}

test "a known site's check is free, and repeats and places with no row change nothing" {
  known_sites = [in_program(2), in_program(2), in_program(3), in_handler(7, 0)]
  pricing = overflow_profile().price(Prices { known_sites })
  expect row_savings(pricing) == [3, 3, 0, 3] and pricing.total_saving == 9

  nowhere = each(in_program(-1), in_handler(-1, 0), in_handler(Int.max_value(), Int.min_value()))
  expect overflow_profile().price(Prices { known_sites: [nowhere] }) == overflow_profile().price()
}

test "known sites are refused only for a run in which one dispatched, and the first is named" {
  prices = Prices { known_sites: [in_handler(0, 1), in_program(1)] }
  expect overflow_profile().price(prices) fails NeededCheck { site: in_program(1) }
  expect "{NeededCheck { site: in_program(1) }}"
    == "instruction 1 of the program dispatched, so it can't be a known site"

  pricing = load(wrapping).run_profiled(ones).profile.price(prices)
  expect row_savings(pricing) == [3, 0, 3] and pricing.software_cycles == 11
}

test "a known site is refused even if its first row never dispatched" {
  source = """
    next:
      add r2, r0, r1
      tag_of r3, r0
      retag r0, r0, 2
      jump_unless r3, next
      halt
    handler add 2 0
      resume r0
    """

  profile = load(source).run_profiled().profile
  expect profile.rows.map(row => row.dispatched) == [0, 1]
  expect profile.price(Prices { known_sites: [in_program(0)] }) fails NeededCheck {
    site: in_program(0),
  }
}

fn any_checks(edit rng: Rng) -> [u8; 8] {
  var prices = [u8(0); 8]
  for edit price in prices { price = u8(rng.below(256)) }
  prices
}

// A generated run, whether it halts or faults, and its dispatch cost.
fn any_run(edit rng: Rng) -> (ProfiledRun, Int) {
  sample = any_sample(edit rng)
  processor = tagged.Processor.load(sample.program, sample.handlers)
  run = processor.run_profiled(sample.arguments, sample.options) catch ProfiledFault(stopped) {
    ProfiledRun { report: stopped.fault.report, profile: stopped.profile }
  }

  (run, sample.options.dispatch_cycles)
}

test "with no prices given, the total is the flat estimate" (seed: u64) {
  var rng = random.new(seed)
  (run, _) = any_run(edit rng)
  expect run.profile.price().total_saving == run.report.cycles_saved(3)
}

test "any prices give what charging each check in turn would" (seed: u64, slow_path: u16?) {
  var rng = random.new(seed)
  (run, dispatch_cycles) = any_run(edit rng)
  (program, handlers) = (any_checks(edit rng), any_checks(edit rng))
  var known_sites = run.profile.rows.map(row => row.site).filter(_ => rng.below(5) == 0)
  rng.shuffle(edit known_sites)
  prices = Prices {
    program: check_prices(program),
    handlers: check_prices(handlers),
    slow_path,
    known_sites,
  }

  for row in run.profile.rows {
    if row.dispatched > 0 and known_sites.has(row.site) {
      expect run.profile.price(prices) fails NeededCheck { site: row.site }
      return
    }
  }

  expected = run.profile.rows.map(row => {
    listed = if row.site.handler is none { program } else { handlers }
    var saving = 0
    if not known_sites.has(row.site) {
      for _ in 0..row.direct + row.dispatched { saving += listed[Int(row.pair.operation)] }
    }

    if slow_path is some(cycles) {
      for _ in 0..row.dispatched { saving += cycles - dispatch_cycles }
    }

    tagged.RowSaving { row, saving }
  })

  pricing = run.profile.price(prices)
  expect pricing.by_row == expected
  expect pricing.by_pair == run.report.costs.map(cost => {
    saving = expected.filter(priced => priced.row.pair == cost.pair).sum(priced => priced.saving)
    tagged.PairSaving { pair: cost.pair, saving }
  })

  expect pricing.total_saving == expected.sum(priced => priced.saving)
  expect pricing.software_cycles == run.report.cycles + pricing.total_saving
}
