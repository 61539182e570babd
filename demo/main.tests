import system { FakeLog, FakeStdout }
import tagged { Location, NeededCheck }

test "the demo prints the true sum, its costs, and what each row saves" {
  var stdout = FakeStdout.new()
  code = with Console = edit stdout, Log = FakeLog.new() { main() }
  expect code == 0
  expect stdout.out.utf8_lossy() == """
    The sum is 2,450,035,000.

                        direct  dispatched      cycles   inclusive
    add 0 0             45,401           1      45,412      45,433
    add 2 0                  0      24,599     368,985     467,381
    subtract 0 0        70,000           0      70,000      70,000
    get_field 1 0       49,198           0      49,198      49,198
    set_field 1 0       49,200           0      49,200      49,200
    unchecked                                   70,003
    total                                      652,798

                          line      direct  dispatched      cycles   inclusive      saving
    add 0 0                  5      45,401           1      45,412      45,433     136,206
    add 2 0                  5           0      24,598     368,970     467,362      73,794
    subtract 0 0             6      70,000           0      70,000      70,000     210,000
    set_field 1 0           20           1           0           1           1           0
    set_field 1 0           21           1           0           1           1           0
    add 2 0                 23           0           1          15          19           3
    get_field 1 0           29      24,599           0      24,599      24,599           0
    get_field 1 0           30      24,599           0      24,599      24,599           0
    set_field 1 0           38      24,599           0      24,599      24,599           0
    set_field 1 0           39      24,599           0      24,599      24,599           0

    Hardware checks save 420,003 cycles, or 39%.

    """
}

test "the wide total carries past 32 bits" {
  assembly = tagged.assemble(source)
  count = each(65_535, 65_536, 140_000)
  report = Processor.load(assembly.program, assembly.handlers).run([Word.small(i32(count))])
  expect number_of(report.results[0], report) == count * (count + 1) / 2
}

test "the sum's saving depends on its prices" {
  assembly = tagged.assemble(source)
  run = Processor.load(assembly.program, assembly.handlers).run_profiled([Word.small(70_000)])
  addition = Location { handler: none, instruction: 1 }
  expect run.profile.rows[..2].all(row => row.site == addition)
  expect run.profile.price().total_saving == 715_197 and run.report.cycles_saved(3) == 715_197

  var prices = Prices { handlers: CheckPrices { get_field: 0, set_field: 0 } }
  expect run.profile.price(prices).total_saving == 420_003
  expect run.profile.price(prices).software_cycles == 1_072_801

  prices.slow_path = 10
  expect run.profile.price(prices).total_saving == 592_203

  prices.known_sites.push(Location { handler: none, instruction: 2 })
  expect run.profile.price(prices).total_saving == 382_203

  prices.known_sites.push(addition)
  expect run.profile.price(prices) fails NeededCheck { site: addition }
}

const add_in_place = """
  handler add 2 0
  constant r3, 1
  retag r2, r0, 1
  get_field r4, r2, r15
  get_field r5, r2, r3
  raw_add r4, r4, r1
  raw_below r6, r4, r1
  raw_less r7, r1, r15
  raw_add r5, r5, r6
  raw_subtract r5, r5, r7
  set_field r4, r2, r15
  set_field r5, r2, r3
  resume r0
  """

test "a trial handler that adds into the old box gives the same sum in fewer cycles" {
  assembly = tagged.assemble(source)
  trial = tagged.assemble_trial(add_in_place)
  processor = Processor.load(assembly.program, assembly.handlers, trial)
  ProfiledRun { report, profile } = processor.run_profiled([Word.small(70_000)])
  expect report == processor.run([Word.small(70_000)])
  expect report.cycles == 579_001 and report.results == [Word { tag: 2, payload: 0 }]
  expect report.fields(report.results[0]) == [Word.small(-1_844_932_296), Word.small(0)]

  expect not profile.rows.any(row => row.site.handler == 1)
  expect profile.rows
      .filter(row => row.site.handler == 3)
      .map(row => (row.site.instruction, row.direct))
    == [(2, 24_599), (3, 24_599), (9, 24_599), (10, 24_599)]

  pricing = profile.price(Prices { handlers: handler_prices })
  expect pricing.total_saving == 420_003 and pricing.software_cycles == 999_004
}
