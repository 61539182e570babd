// Worked examples of profiled runs.
import tagged { Location, Options, Word }
import ./helpers { fault_of, in_handler, in_program, load, ones, overflowing, shown, wrapping }

const countdown = """
  ; Counts down by nesting.
  constant r0, 2:2
  multiply r1, r0, r2
  halt

  handler multiply 2 0
  retag r2, r0, 0
  jump_unless r2, done
  constant r3, 1
  raw_subtract r2, r2, r3
  retag r2, r2, 2
  multiply r2, r2, r1
  done:
  resume r2
  """

test "a profile has a row for each site, in the program and then in the handlers" {
  run = load(wrapping).run_profiled(overflowing)
  expect run.report == load(wrapping).run(overflowing)
  expect run.report.cycles == 23
    and run.report.results == [Word { tag: 2, payload: -2_147_483_647 }]
  expect shown(run.profile) == [
    "instruction 0 of the program, add 0 0: 0 1 6 13",
    "instruction 1 of the program, add 2 0: 0 1 7 7",
    "instruction 2 of the program, less 0 0: 1 0 1 1",
    "instruction 1 of handler 0, add 2 0: 0 1 7 7",
  ]
}

test "a site that never ran has no row, and no run sees the rows of the one before" {
  processor = load(wrapping)
  _ = processor.run_profiled(overflowing)
  run = processor.run_profiled(ones)
  expect run.report.cycles == 5 and run.report.results == [Word.small(3)]
  expect shown(run.profile) == [
    "instruction 0 of the program, add 0 0: 1 0 1 1",
    "instruction 1 of the program, add 0 0: 1 0 1 1",
    "instruction 2 of the program, less 0 0: 1 0 1 1",
  ]
}

test "a fault's profile has what its handlers did before they were cut short" {
  stopped = fault_of(load(wrapping), overflowing, Options { max_cycles: 10 })
  expect stopped.fault.cause == :out_of_cycles
  expect "{stopped}" == "instruction 1 of handler 1: the run would take more than max_cycles"
  expect shown(stopped.profile) == [
    "instruction 0 of the program, add 0 0: 0 1 5 10",
    "instruction 1 of handler 0, add 2 0: 0 1 5 5",
  ]
}

test "an instruction that faults has no row" {
  stopped = fault_of(load(wrapping), overflowing, Options { max_cycles: 3 })
  expect stopped.fault.cause == :out_of_cycles and stopped.fault.report.cycles == 0
  expect stopped.profile.rows.is_empty()
}

test "a row that's nested in itself includes each cycle once" {
  run = load(countdown).run_profiled()
  expect run.report.cycles == 29
  expect shown(run.profile) == [
    "instruction 1 of the program, multiply 2 0: 0 1 10 27",
    "instruction 5 of handler 0, multiply 2 0: 0 2 17 17",
  ]
}

test "a row that finishes directly inside its own handler includes each cycle once" {
  source = """
      add r0, r0, r1
      halt
    handler add 0 0
      constant r2, 1
      raw_subtract r0, r0, r2
      add r0, r0, r1
      resume r0
    """

  run = load(source).run_profiled([Word.small(2_147_483_647), Word.small(2)])
  expect shown(run.profile) == [
    "instruction 0 of the program, add 0 0: 0 1 7 15",
    "instruction 2 of handler 0, add 0 0: 1 1 8 8",
  ]
}

fn lines_of(source: Str, places: [Location]) -> List<Int?> {
  lines = tagged.source_lines(source)
  places.map(place => lines.line_of(place))
}

test "a row's site and a backtrace's places have their lines" {
  rows = load(wrapping).run_profiled(overflowing).profile.rows
  expect lines_of(wrapping, rows.map(row => row.site)) == [1, 2, 3, 8]

  stopped = fault_of(load(wrapping), overflowing, Options { max_cycles: 10 })
  expect lines_of(wrapping, stopped.fault.backtrace) == [1, 8, 12]
}

test "comments, blank lines and labels are counted, and a place with no instruction has no line" {
  expect lines_of(countdown, [in_program(1), in_handler(0, 5), in_handler(0, 6)]) == [3, 12, 14]

  nowhere = each(in_program(3), in_program(-1), in_handler(1, 0), in_handler(-1, 0))
  expect tagged.source_lines(countdown).line_of(nowhere) is none
}

test "a text that doesn't assemble has no lines" {
  expect tagged.source_lines("halt\n\nfly r0") fails tagged.SyntaxError { line: 3, .. }
}
