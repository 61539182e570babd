import ./table { Pair }

const halt: List<u8> = [30, 0, 0, 0, 0, 0, 0, 0]
const resume: List<u8> = [32, 0, 0, 0, 0, 0, 0, 0]
const output: List<u8> = [26, 0, 0, 0, 0, 0, 0, 0]

fn jump(offset: i32) -> List<u8> { concat([[27, 0, 0, 0], u32.wrap(offset).le_bytes()]) }

fn header(opcode: u8, left: u8, right: u8, count: u32) -> List<u8> {
  concat([[opcode, left, right, 0], count.le_bytes()])
}

// Says why the bytes are refused, and where.
fn refusal(program: [u8], handlers: [u8], trial: [u8] = []) -> (Section, Int, Problem)? {
  _ = Image.new(program, handlers, trial) catch e { return (e.section, e.offset, e.problem) }
  none
}

test "handlers are placed after the program, and entered in the table" {
  handlers = header(0, 2, 255, 2) + output + resume + header(7, 255, 15, 1) + resume
  image = Image.new(output + halt, handlers)
  expect image.code.map(each => each.opcode) == [:output, :halt, :output, :resume, :resume]
  expect image.table.select(Pair { operation: :add, left: 2, right: 9 }) == 2
  expect image.table.select(Pair { operation: :set_field, left: 9, right: 15 }) == 4
  expect image.table.select(Pair { operation: :add, left: 9, right: 2 }) is none
}

test "bytes that are cut short anywhere are refused" {
  handlers = header(0, 0, 0, 2) + output + resume
  for size in 1..handlers.size {
    expect refusal(halt, handlers[..size]) == (:handlers, 0, :truncated)
  }

  expect refusal(halt + [0], []) == (:program, 8, :truncated)
  expect refusal(halt, header(0, 0, 0, u32.max_value()) + resume) == (:handlers, 0, :truncated)
}

test "unknown numbers are refused" {
  expect refusal(output + [99, 0, 0, 0, 0, 0, 0, 0], []) == (:program, 8, :bad_instruction)
  bad_header = each(header(8, 0, 0, 1), header(0, 16, 0, 1), header(0, 0, 254, 1))
  expect refusal(halt, bad_header + resume) == (:handlers, 0, :bad_header)
}

test "a header's fourth byte may be anything" (byte: u8) {
  var handlers = header(0, 2, 255, 1) + resume
  handlers[3] = byte
  expect Image.new(halt, handlers).table.select(Pair { operation: :add, left: 2, right: 9 }) == 1
}

test "two handlers for one entry are refused" {
  handler = header(0, 2, 255, 1) + resume
  expect refusal(halt, handler + handler) == (:handlers, 16, :duplicate_handler)
}

test "a jump can't leave its program or handler" {
  handler = header(0, 0, 0, 1) + resume
  expect refusal(jump(1) + jump(-1), handler) is none
  expect refusal(halt + jump(1), handler) == (:program, 8, :bad_jump)
  expect refusal(halt + jump(-2), handler) == (:program, 8, :bad_jump)
  expect refusal(halt, header(0, 0, 0, 1) + jump(-1)) == (:handlers, 8, :bad_jump)
  expect refusal(halt, header(1, 0, 0, 1) + jump(1) + handler) == (:handlers, 8, :bad_jump)
}

test "code has to end in a way that suits it" {
  expect refusal([], []) == (:program, 0, :no_ending)
  expect refusal(halt + output, []) == (:program, 16, :no_ending)
  expect refusal(halt, header(0, 0, 0, 0)) == (:handlers, 8, :no_ending)
  expect refusal(resume, []) == (:program, 0, :misplaced_ending)
  expect refusal(halt, header(0, 0, 0, 1) + halt) == (:handlers, 8, :misplaced_ending)
}

test "a trial set is checked like a shared one, and its offsets count from its own start" {
  good = header(0, 0, 0, 1) + resume
  (bad, offset, problem) = each(
    (header(1, 0, 0, 2) + resume, 16, Problem.truncated),
    (header(1, 0, 0, 1) + [99, 0, 0, 0, 0, 0, 0, 0], 24, Problem.bad_instruction),
    (header(8, 0, 0, 1) + resume, 16, Problem.bad_header),
    (good, 16, Problem.duplicate_handler),
    (header(1, 0, 0, 1) + jump(-1), 24, Problem.bad_jump),
    (header(1, 0, 0, 1) + output, 32, Problem.no_ending),
    (header(1, 0, 0, 1) + halt, 24, Problem.misplaced_ending),
  )

  expect refusal(halt, good, good + bad) == (:trial, offset, problem)
  expect refusal(halt, good + bad, good) == (:handlers, offset, problem)
}

test "the program's error comes first, and then the shared set's" {
  expect refusal(halt + output, [0], [0]) == (:program, 16, :no_ending)
  expect refusal(halt, header(0, 0, 0, 1) + output, [0]) == (:handlers, 16, :no_ending)
}

test "a shared handler can't go on into the trial set" {
  handler = header(0, 0, 0, 2) + output + resume
  cut = each(1..handler.size)
  expect refusal(halt, handler[..cut], handler[cut..]) == (:handlers, 0, :truncated)
}
