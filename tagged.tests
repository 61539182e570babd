const largest = Word.small(i32.max_value())

fn load(source: Str) -> Processor {
  assembly = assemble(source)
  Processor.load(assembly.program, assembly.handlers)
}

fn fault_of(source: Str, arguments: [Word] = [], options: Options = Options {}) -> Fault {
  _ = load(source).run(arguments, options) catch Fault(fault) { return fault }
  panic("the program halted")
}

test "a sum that fits takes one cycle" {
  report = load("add r2, r0, r1\noutput r2\nhalt").run([Word.small(40), Word.small(2)])
  pair = Pair { operation: :add, left: 0, right: 0 }
  expect report.results == [Word.small(42)]
  expect report.costs == [Cost { pair, direct: 1, dispatched: 0, cycles: 1, inclusive_cycles: 1 }]
  expect report.cycles == 3 and report.unchecked_cycles == 2
}

test "a loop fills a record that the caller can read" {
  report = load("""
      constant r1, 1
      new_record r2, r0
    next:
      subtract r0, r0, r1
      multiply r3, r0, r0
      set_field r3, r2, r0
      jump_if r0, next
      output r2
      halt
    """)
    .run([Word.small(3)])

  expect report.results[0].tag == record_tag
  expect report.fields(report.results[0]) == [Word.small(0), Word.small(1), Word.small(4)]
}

test "a missing handler faults, and the work before it is reported" {
  fault = fault_of("output r0\nadd r0, r0, r0\nhalt", [largest])
  expect fault.cause == :missing_handler(Pair { operation: :add, left: 0, right: 0 })
  expect fault.report.results == [largest] and fault.report.cycles == 1
  expect "{fault}" == "instruction 1 of the program: there's no handler for add 0 0"
}

test "a handler supplies the result, and its cycles are charged to the pair" {
  report = load("""
      add r0, r0, r0
      output r0
      halt
    handler add * *
      constant r9, 7:1
      resume r9
    """)
    .run([largest], Options { dispatch_cycles: 10 })

  pair = Pair { operation: :add, left: 0, right: 0 }
  expect report.results == [Word { tag: 7, payload: 1 }]
  expect report.costs == [Cost { pair, direct: 0, dispatched: 1, cycles: 13, inclusive_cycles: 13 }]
}
