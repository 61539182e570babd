import sim
import tasks
import ./tests/helpers { fault_of, in_program, load }

const largest = Word.small(i32.max_value())

test "a sum that fits takes one cycle" {
  report = load("add r2, r0, r1\noutput r2\nhalt").run([Word.small(40), Word.small(2)])
  pair = Pair { operation: :add, left: 0, right: 0 }
  expect report.results == [Word.small(42)]
  expect report.costs == [Cost { pair, direct: 1, dispatched: 0, cycles: 1, inclusive_cycles: 1 }]
  expect report.cycles == 3 and report.unchecked_cycles == 2
}

test "a loop fills a record that the caller can read" {
  report = load("""
      constant r1, 1
      new_record r2, r0
    next:
      subtract r0, r0, r1
      multiply r3, r0, r0
      set_field r3, r2, r0
      jump_if r0, next
      output r2
      halt
    """)
    .run([Word.small(3)])

  expect report.results[0].tag == record_tag
  expect report.fields(report.results[0]) == [Word.small(0), Word.small(1), Word.small(4)]
}

// Builds a list of r0 records, each a value and a link. The last link is the small integer 0.
const linked_list = """
    constant r1, 1
    constant r2, 2
  next:
    jump_unless r0, done
    new_record r4, r2
    set_field r0, r4, r15
    set_field r3, r4, r1
    move r3, r4
    subtract r0, r0, r1
    jump next
  done:
    output r3
    halt
  """

fn record(number: i32) -> Word { Word { tag: record_tag, payload: number } }

test "a walk of a list ends at its last link" {
  report = load(linked_list).run([Word.small(3)])
  expect report.cycles == 26 and report.results == [record(2)]
  expect report.fields(record(2)) == [Word.small(1), record(1)]
  expect report.fields(record(1)) == [Word.small(2), record(0)]
  expect report.fields(record(0)) == [Word.small(3), Word.small(0)]
  expect report.fields(Word.small(each(0, 1, 2, -1, 3))) is none
}

test "a record is opened by its number, with any tag but a small integer's" {
  tag = u8(each(1..=15))
  (source, count, records): (Str, i32, List<List<Word>>) = each(
    ("new_record r2, r0\nnew_record r2, r1\nhalt", 1, [[Word.small(0)], []]),
    (
      linked_list,
      3,
      [[Word.small(3), Word.small(0)], [Word.small(2), record(0)], [Word.small(1), record(1)]],
    ),
  )

  report = load(source).run([Word.small(count)])
  for number, fields in records {
    expect report.fields(Word { tag, payload: i32(number) }) == fields
  }

  expect report.fields(Word { tag, payload: each(-1, i32(records.size), 65_536) }) is none
}

test "a fault's report opens its records as they were left, but no small integer" {
  fault = fault_of(load(linked_list), [Word.small(3)], Options { max_cycles: 12 }).fault
  expect fault.cause == :out_of_cycles
  expect fault.backtrace == [Location { handler: none, instruction: 5 }]
  expect fault.report.fields(record(0)) == [Word.small(3), Word.small(0)]
  expect fault.report.fields(record(1)) == [Word.small(2), Word.small(0)]
  expect fault.report.fields(Word.small(each(0, 1))) is none
}

test "an empty record gives an empty list, and a small integer gives none" {
  report = load("new_record r1, r0\noutput r1\nhalt").run()
  expect report.results == [record(0)] and report.fields(record(0)) == []
  expect report.fields(Word.small(0)) is none
}

test "a word that's retagged as a small integer no longer opens its record" {
  report = load("constant r0, 1\nnew_record r1, r0\nretag r2, r1, 0\noutput r2\nhalt").run()
  expect report.results == [Word.small(0)] and report.fields(report.results[0]) is none
  expect report.fields(record(0)) == [Word.small(0)]
}

test "a missing handler faults, and the work before it is reported" {
  fault = fault_of(load("output r0\nadd r0, r0, r0\nhalt"), [largest]).fault
  expect fault.cause == :missing_handler(Pair { operation: :add, left: 0, right: 0 })
  expect fault.report.results == [largest] and fault.report.cycles == 1
  expect "{fault}" == "instruction 1 of the program: there's no handler for add 0 0"
}

test "a handler supplies the result, and its cycles are charged to the pair" {
  report = load("""
      add r0, r0, r0
      output r0
      halt
    handler add * *
      constant r9, 7:1
      resume r9
    """)
    .run([largest], Options { dispatch_cycles: 10 })

  pair = Pair { operation: :add, left: 0, right: 0 }
  expect report.results == [Word { tag: 7, payload: 1 }]
  expect report.costs == [Cost { pair, direct: 0, dispatched: 1, cycles: 13, inclusive_cycles: 13 }]
}

test "an overflow's handler gets both operands, whichever register is the destination" {
  destination = each("r0", "r1", "r2")
  (operation, left, right) = each(
    ("add", i32.max_value(), i32(1)),
    ("add", i32(-1), i32.min_value()),
    ("subtract", i32(0), i32.min_value()),
    ("multiply", i32(65_536), i32(32_768)),
    ("divide", i32.min_value(), i32(-1)),
  )

  operands = [Word.small(left), Word.small(right)]
  report = load("""
      {operation} {destination}, r0, r1
      halt
    handler {operation} 0 0
      output r0
      output r1
      resume r0
    """)
    .run(operands)

  expect report.results == operands
}

test "an exact entry wins over the wildcards on either side of it" {
  processor = load("""
      add r0, r0, r1
      output r0
      halt
    handler add * *
      constant r0, 40
      resume r0
    handler add * 3
      constant r0, 30
      resume r0
    handler add 2 3
      constant r0, 10
      resume r0
    handler add 2 *
      constant r0, 20
      resume r0
    """)

  (left, right, answer) = each((2, 3, 10), (2, 0, 20), (0, 3, 30), (3, 2, 40))
  report = processor.run([Word { tag: u8(left), payload: 0 }, Word { tag: u8(right), payload: 0 }])
  expect report.results == [Word.small(i32(answer))]
}

// Adding 2:n and 1 gives 1 + … + n, by way of n + 1 nested handlers. Each needs its own n
// afterward.
const triangle = """
    constant r6, 1
    add r5, r0, r6
    output r5
    output r0
    halt
  handler add 2 0
    retag r7, r0, 0
    jump_unless r7, done
    subtract r0, r7, r1
    retag r0, r0, 2
    add r3, r0, r1
    raw_add r7, r7, r3
  done:
    resume r7
  """

test "each of many nested handlers answers its own instruction" {
  count = Word { tag: 2, payload: 10_000 }
  expect load(triangle).run([count]).results == [Word.small(50_005_000), count]
}

test "handlers nest up to max_depth, and a fault lists those in progress" {
  count = Word { tag: 2, payload: 2 }
  expect load(triangle).run([count], Options { max_depth: 3 }).results[0] == Word.small(3)

  fault = fault_of(load(triangle), [count], Options { max_depth: 2 }).fault
  inner = Location { handler: 0, instruction: 4 }
  expect fault.cause == :too_deep
  expect fault.backtrace == [Location { handler: none, instruction: 1 }, inner, inner]
}

test "a run may take just max_cycles, and never takes more" {
  count = Word { tag: 2, payload: 2 }
  needed = load(triangle).run([count]).cycles
  expect load(triangle).run([count], Options { max_cycles: needed }).cycles == needed

  max_cycles = each(0..needed)
  fault = fault_of(load(triangle), [count], Options { max_cycles }).fault
  expect fault.cause == :out_of_cycles and max_cycles - 4 < fault.report.cycles <= max_cycles
}

test "an empty record takes a word of memory, and so does a result" {
  processor = load("new_record r1, r0\noutput r1\nhalt")
  for max_words in 0..2 {
    fault = fault_of(processor, [], Options { max_words }).fault
    expect fault.cause == :out_of_memory
    expect fault.backtrace == [in_program(max_words)] and fault.report.cycles == max_words
  }

  report = processor.run([], Options { max_words: 2 })
  expect report.results == [record(0)] and report.cycles == 3
}

test "a dispatch faults for a missing handler before depth, and for depth before its cycles" {
  processor = load("add r2, r0, r1\nhalt\nhandler add 2 *\nresume r0")
  (tag, max_cycles, max_depth, cause): (Tag, Size, Size, Cause) = each(
    (3, 2, 0, :missing_handler(Pair { operation: :add, left: 3, right: 0 })),
    (2, 2, 0, :too_deep),
    (2, 2, 1, :out_of_cycles),
    (3, 0, 0, :out_of_cycles),  // With no cycle left at all, the check isn't made.
  )

  arguments = [Word { tag, payload: 5 }, Word.small(1)]
  ProfiledFault { fault, profile } =
    fault_of(processor, arguments, Options { max_cycles, max_depth })
  expect fault.cause == cause and fault.backtrace == [in_program(0)]
  expect fault.report.cycles == 0 and profile.rows.is_empty()
}

test "an unused field has to be below 16, and an unused immediate may be anything" {
  expect Processor.load([30, 15, 15, 15, 255, 255, 255, 255], []).run().cycles == 1
  expect Processor.load([30, 0, 0, 16, 0, 0, 0, 0], []) fails LoadError {
    section: :program,
    offset: 0,
    problem: :bad_instruction,
  }
}

test "a field access that fails its check goes to a handler" {
  report = load("""
      constant r1, 1
      new_record r2, r1
      get_field r3, r2, r1  ; This is past the end.
      output r3
      constant r4, 5:55
      set_field r4, r1, r2  ; This isn't a record.
      output r4
      halt
    handler get_field 1 0
      constant r0, 15:0
      resume r0
    handler set_field 0 1
      output r2
      resume r0
    """)
    .run()

  expect report.results
    == [Word { tag: 15, payload: 0 }, Word { tag: 5, payload: 55 }, Word.small(1)]
}

test "a field store's handler keeps the stored value in its register with resume r2" {
  stored = Word { tag: 5, payload: 55 }
  report = load("set_field r1, r0, r0\noutput r1\nhalt\nhandler set_field * *\nresume r2")
    .run([Word.small(7), stored])

  expect report.results == [stored]
}

test "a run takes 16 arguments, and a 17th panics" {
  sim.allow_panics(1)

  processor = load("output r15\nhalt")
  arguments = List.filled_by(17, number => Word.small(i32(number)))
  expect processor.run(arguments[..16]).results == [Word.small(15)]
  expect tasks.isolated(() => processor.run(arguments).cycles) fails tasks.StopReport {
    reason: :panic,
    ..,
  }
}

test "a handler can abort the run" {
  source = "less r0, r0, r1\nhalt\nhandler add * *\nresume r0\nhandler less * *\nabort r0"
  fault = fault_of(load(source), [Word { tag: 4, payload: -9 }]).fault
  expect "{fault}" == "instruction 0 of handler 1: the code aborted with 4:-9"
}

test "no run sees the records of the one before" {
  processor = load("new_record r0, r0\noutput r0\nhalt")
  expect processor.run().results == processor.run().results
}

test "the saving counts each check, whether it passed or failed" (check_cycles: u8) {
  // There are three dispatched additions, and two direct subtractions.
  report = load(triangle).run([Word { tag: 2, payload: 2 }])
  expect report.cycles_saved(3) == 15
  expect report.cycles_saved(check_cycles) == 5 * Int(check_cycles)
}

test "a run's costs are exact across the engine's pauses, even inside a handler for a direct pair" {
  processor = load("""
      add r0, r0, r1
      halt
    handler add 0 0
      constant r2, -1
      constant r3, 2:0
    next:
      less r4, r3, r1
      equal r4, r3, r1
      add r1, r1, r2
      jump_if r1, next
      resume r0
    handler less * *
      resume r0
    handler equal * *
      add r0, r1, r1
      resume r0
    """)

  // The engine pauses about every million cycles, which is every eight turns of this loop.
  options = Options { dispatch_cycles: u16.max_value() }
  report = processor.run([largest, Word.small(100)], options)
  expect report.cycles > 13_000_000 and report.costs[0].direct == 200
  expect report == processor.run_profiled([largest, Word.small(100)], options).report
}
