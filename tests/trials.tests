// Worked examples of loading a trial set.
import tagged {
  Assembly, CheckPrices, LoadError, Options, Prices, Processor, Report, Word, assemble_trial,
}
import ./helpers { fault_of, in_handler, in_program, load, overflowing, shown, word }

const shared = """
  add r2, r0, r1
  add r3, r2, r1
  output r3
  halt
  handler add 0 0
  retag r0, r0, 2
  add r0, r0, r1
  resume r0
  handler add 2 *
  raw_add r0, r0, r1
  retag r0, r0, 2
  resume r0
  """

const wrap_at_once = "handler add 0 0\nraw_add r0, r0, r1\nretag r0, r0, 2\nresume r0"
const duplicates = "handler add 0 0\nresume r0\nhandler add 0 0\nresume r1"
const new_tags = "handler add 2 3\nresume r0\nhandler add 4 *\nadd r1, r1, r1\nresume r1"
const wrapped = Word { tag: 2, payload: -2_147_483_647 }

fn refusal(program: [u8], handlers: [u8], trial: [u8]) -> LoadError {
  _ = Processor.load(program, handlers, trial) catch error { return error }
  panic("the bytes loaded")
}

test "an empty trial set changes nothing" {
  with_empty_set = load(shared, trial: "")
  report = with_empty_set.run(overflowing)
  expect report.cycles == 22 and report.results == [wrapped]

  Assembly { program, handlers } = tagged.assemble(shared)
  expect with_empty_set.run_profiled(overflowing)
    == Processor.load(program, handlers).run_profiled(overflowing)
}

test "a trial handler overrides the shared one for its entry, and the rest work as before" {
  run = load(shared, wrap_at_once).run_profiled(overflowing)
  expect run.report == load(shared, wrap_at_once).run(overflowing)
  expect run.report.cycles == 16 and run.report.results == [wrapped]
  expect shown(run.profile) == [
    "instruction 0 of the program, add 0 0: 0 1 7 7",
    "instruction 1 of the program, add 2 0: 0 1 7 7",
  ]
}

test "a shared handler's check reaches a trial handler, whose lines follow the shared ones" {
  trial = "handler add 2 *\nabort r1"
  fault = fault_of(load(shared, trial), overflowing).fault
  expect fault.cause == :aborted(Word.small(1)) and fault.report.cycles == 9
  expect fault.backtrace == [in_program(0), in_handler(0, 1), in_handler(2, 0)]

  lines = tagged.source_lines("{shared}\n{trial}")
  expect fault.backtrace.filter_map(place => lines.line_of(place)) == [1, 7, 14]
}

test "a trial handler's check reaches a trial handler, or else a shared one" {
  outer = "handler add 0 0\nretag r0, r0, 2\nadd r0, r0, r1\nresume r0"
  expect load(shared, outer).run(overflowing) == load(shared).run(overflowing)

  fault = fault_of(load(shared, "handler add 2 *\nabort r1\n{outer}"), overflowing).fault
  expect fault.backtrace == [in_program(0), in_handler(3, 1), in_handler(2, 0)]
}

test "a trial set may serve tags that have no shared entry" {
  (arguments, cycles, answer) = each(
    ([word(2, 5), word(3, 9)], 12, word(2, 5)),
    ([word(2, 5), Word.small(1)], 16, word(2, 7)),
    ([word(4, 5), Word.small(1)], 9, Word.small(3)),
  )

  report = load(shared, new_tags).run(arguments)
  expect report.cycles == cycles and report.results == [answer]
  expect load(shared, new_tags).run_profiled(arguments).report == report
}

test "a pair that neither set serves still faults" {
  fault = fault_of(load(shared, new_tags), [word(5, 5), Word.small(1)]).fault
  expect "{fault}" == "instruction 0 of the program: there's no handler for add 5 0"
  expect fault.report.cycles == 0
}

test "rows and known sites number the trial handlers on from the shared ones" {
  profile = load(shared, new_tags).run_profiled([word(4, 5), Word.small(1)]).profile
  expect shown(profile).last() == "instruction 0 of handler 3, add 0 0: 1 0 1 1"
  expect profile.price(Prices { known_sites: [in_handler(3, 0)] }).total_saving == 6
  expect profile.price(Prices { known_sites: [in_handler(1, 0)] }).total_saving == 9
}

// With `overflowing`, the shared handler for `add 0 0` dispatches to the trial one.
fn nested_trial() -> Processor {
  source = """
    add r2, r0, r1
    output r2
    halt
    handler add 0 0
    retag r0, r0, 2
    add r0, r0, r1
    resume r0
    handler add 2 *
    abort r0
    """

  load(source, trial: "handler add 2 *\nadd r0, r1, r1\nresume r0")
}

const dear_slow_path = Prices { handlers: CheckPrices { add: 1 }, slow_path: 10 }

fn costs_of(report: Report) -> List<Text> {
  report.costs.map(cost => {
    "{cost.pair}: {cost.direct} {cost.dispatched} {cost.cycles} {cost.inclusive_cycles}"
  })
}

test "a trial handler that's nested in a shared one has its own costs, rows and savings" {
  run = nested_trial().run_profiled(overflowing)
  expect run.report == nested_trial().run(overflowing)
  expect run.report.results == [Word.small(2)] and run.report.cycles == 14
  expect costs_of(run.report) == ["add 0 0: 1 1 7 12", "add 2 0: 0 1 5 6"]
  expect shown(run.profile) == [
    "instruction 0 of the program, add 0 0: 0 1 6 12",
    "instruction 1 of handler 0, add 2 0: 0 1 5 6",
    "instruction 0 of handler 2, add 0 0: 1 0 1 1",
  ]

  pricing = run.profile.price(dear_slow_path)
  expect pricing.by_row.map(priced => priced.saving) == [10, 8, 1] and pricing.software_cycles == 33
}

test "a fault in a nested trial handler keeps the costs, rows and savings so far" {
  stopped = fault_of(nested_trial(), overflowing, Options { max_cycles: 10 })
  expect stopped.fault.cause == :out_of_cycles and stopped.fault.report.cycles == 10
  expect stopped.fault.backtrace == [in_program(0), in_handler(0, 1), in_handler(2, 1)]
  expect costs_of(stopped.fault.report) == ["add 0 0: 1 1 6 10", "add 2 0: 0 1 4 5"]
  expect shown(stopped.profile) == [
    "instruction 0 of the program, add 0 0: 0 1 5 10",
    "instruction 1 of handler 0, add 2 0: 0 1 4 5",
    "instruction 0 of handler 2, add 0 0: 1 0 1 1",
  ]

  pricing = stopped.profile.price(dear_slow_path)
  expect pricing.total_saving == 19 and pricing.software_cycles == 29
}

test "the more specific entry wins, whichever set it's in, and the trial one wins a tie" {
  entries = ["2 3", "2 *", "* 3", "* *"]
  (in_shared, in_trial) = (each(0..4), each(0..4))
  processor = load(
    "add r0, r0, r1\nhalt\nhandler add {entries[in_shared]}\nabort r0",
    "handler add {entries[in_trial]}\nabort r0",
  )

  winner = if in_shared < in_trial { 0 } else { 1 }
  expect fault_of(processor, [word(2, 0), word(3, 0)]).fault.backtrace[1] == in_handler(winner, 0)
}

test "two handlers for one entry are refused within either set" {
  Assembly { program, handlers } = tagged.assemble(shared)
  reason = "an earlier handler is for the same operation and tags"
  expect "{refusal(program, handlers, assemble_trial(duplicates))}"
    == "byte 16 of the trial set: {reason}"
  expect "{refusal(program, handlers + assemble_trial(wrap_at_once), [])}"
    == "byte 64 of the handlers: {reason}"
}

test "an overridden handler is still checked, and before the trial set is" {
  var assembly = tagged.assemble(shared)
  assembly.handlers[8] = 99
  expect refusal(
    assembly.program,
    assembly.handlers,
    assemble_trial(each(wrap_at_once, duplicates)),
  ) == LoadError { section: :handlers, offset: 8, problem: :bad_instruction }
}
