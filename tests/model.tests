// A plain version of the processor, written from README.md. It shares only types with the package.
// It reads the bytes as it goes, searches the handlers one by one, and runs a handler by recursion.
import tagged { Cause, Cost, Location, Operation, Options, Pair, Row, Word }

const opcode_names = """
  add subtract multiply divide less equal get_field set_field raw_add raw_subtract raw_multiply
  raw_multiply_high raw_divide raw_and raw_or raw_xor raw_shift_left raw_shift_right raw_less
  raw_below raw_equal constant move tag_of retag new_record output jump jump_if jump_unless halt
  abort resume
  """

pub const opcodes: List<Text> = opcode_names.words().map(name => "{name}")

// All that a caller can learn from a run. Only a profiled one has rows.
pub data Observed {
  results: List<Word> = [],
  records: List<List<Word>> = [],
  cycles: Int = 0,
  unchecked_cycles: Int = 0,
  costs: List<Cost> = [],
  fault: Cause? = none,
  backtrace: List<Location> = [],
  rows: List<Row> = [],
}

// A small integer is just a number. Any other word opens the record that its payload names.
pub fn Observed.fields(self, word: Word) -> List<Word>? {
  if word.tag == 0 { none } else { @records.get(word.payload) }
}

// The bytes have to be ones that load.
pub fn run(
  program: [u8],
  handlers: [u8],
  trial: [u8],
  arguments: [Word],
  options: Options,
) -> Observed {
  var model = Model {
    handlers: split_handlers(handlers) + split_handlers(trial),
    options,
    seen: Observed {},
  }

  _ = model.call(program, none, arguments) catch cause {
    model.seen.fault = cause
    small(0)
  }

  model.seen.costs.sort_by(cost => (Int(cost.pair.operation), cost.pair.left, cost.pair.right))
  model.seen.rows.sort_by(
    row => (row.site.handler else -1, row.site.instruction, row.pair.left, row.pair.right)
  )

  model.seen
}

type Handler { opcode: u8, left: u8, right: u8, code: List<u8> }

fn split_handlers(bytes: [u8]) -> List<Handler> {
  var handlers = List<Handler>(), at = 0
  while at < bytes.size {
    end = at + 8 + 8 * Int(bytes.load_le32(at + 4))
    code = copy bytes[at + 8..end]
    handlers.push(Handler { opcode: bytes[at], left: bytes[at + 1], right: bytes[at + 2], code })
    at = end
  }

  handlers
}

type Check { site: Location, pair: Pair }

// Pending has each checked instruction that has started and not finished.
type Model { handlers: List<Handler>, options: Options, seen: Observed, pending: List<Check> = [] }

fn Model.call(edit self, code: [u8], handler: Int?, arguments: [Word]) -> Word fails Cause {
  var registers = List.filled_by(16, n => arguments.get(n) else small(0)), at = 0
  loop {
    @seen.backtrace.push(Location { handler, instruction: at })
    if @seen.cycles == @options.max_cycles { fail Cause.out_of_cycles }

    [opcode, a, b, c] = code[at * 8..at * 8 + 4] else panic("that's four bytes")
    immediate = i32.wrap(code.load_le32(at * 8 + 4))
    name = opcodes[opcode]
    target = registers[a]
    registers[a] = match name {
      "constant" => Word { tag: b, payload: immediate }
      "retag" => Word { tag: c, payload: registers[b].payload }
      _ if opcode < 8 => @checked(opcode, registers[b], registers[c], target)
      else => @unchecked(name, registers[b], registers[c], target)
    }

    if opcode >= 8 { @tick() }
    _ = @seen.backtrace.pop()
    match (name, target == small(0)) {
      ("halt" | "resume", _) => return target
      ("jump", _) | ("jump_if", false) | ("jump_unless", true) => at += immediate
      else => at += 1
    }
  }
}

// Returns what register a holds afterward.
fn Model.checked(edit self, opcode: u8, left: Word, right: Word, target: Word) -> Word fails Cause {
  operation = Operation.from_name(opcodes[opcode]) else panic("that opcode checks tags")
  pair = Pair { operation, left: left.tag, right: right.tag }
  check = Check { site: @seen.backtrace.last() else panic("an instruction is running"), pair }
  if @direct(operation, left, right, target) is some(answer) {
    @pending.push(check)
    @cost(pair).direct += 1
    @row(check).direct += 1
    @tick()
    _ = @pending.pop()
    return answer
  }

  // The trial handlers come last, and override shared ones for the same entry.
  number = [(left.tag, right.tag), (left.tag, 255), (255, right.tag), (255, 255)]
      .filter_map(
        tags => @handlers.find_last_where(it => it.opcode == opcode and (it.left, it.right) == tags)
      )
      .first()
    else fail Cause.missing_handler(pair)

  if @pending.size == @options.max_depth { fail Cause.too_deep }
  if @seen.cycles + 1 + @options.dispatch_cycles > @options.max_cycles { fail Cause.out_of_cycles }

  @pending.push(check)
  @cost(pair).dispatched += 1
  @row(check).dispatched += 1
  for _ in 0..=Int(@options.dispatch_cycles) { @tick() }
  third = if operation is :set_field { target } else { small(0) }
  answer = @call(@handlers[number].code, number, [left, right, third])
  _ = @pending.pop()
  answer
}

fn Model.direct(edit self, operation: Operation, left: Word, right: Word, target: Word) -> Word? {
  (x, y) = (Int(left.payload), Int(right.payload))
  if operation is :get_field | :set_field {
    if left.tag != 1 or right.tag != 0 { return none }
    _ = try (try @seen.records.get(x)).get(y)
    if operation is :set_field { @seen.records[x][y] = target }
    return @seen.records[x][y]
  }

  if left.tag != 0 or right.tag != 0 { return none }
  exact = match operation {
    :add => x + y
    :subtract => x - y
    :multiply => x * y
    :divide if y != 0 and x % y == 0 => x / y
    :less => Int(x < y)
    :equal => Int(x == y)
    else => return none
  }

  if -2_147_483_648 <= exact <= 2_147_483_647 { small(exact) } else { none }
}

// Returns what register a holds afterward.
fn Model.unchecked(edit self, name: Str, left: Word, right: Word, target: Word) -> Word
    fails Cause {
  (x, y) = (Int(left.payload), Int(right.payload))
  match name {
    "raw_add" => small(x + y)
    "raw_subtract" => small(x - y)
    "raw_multiply" => small(x * y)
    "raw_multiply_high" => small((x * y).floor_div(1 << 32))
    "raw_divide" => if y == 0 { fail Cause.division_by_zero } else { small(x / y) }
    "raw_and" => small(x & y)
    "raw_or" => small(x | y)
    "raw_xor" => small(x ^ y)
    "raw_shift_left" => small(x * (1 << y.floor_mod(32)))
    "raw_shift_right" => small(x.floor_div(1 << y.floor_mod(32)))
    "raw_less" => small(Int(x < y))
    "raw_below" => small(Int(x.floor_mod(1 << 32) < y.floor_mod(1 << 32)))
    "raw_equal" => small(Int(x == y))
    "move" => left
    "tag_of" => small(left.tag)
    "new_record" => {
      if left.tag != 0 or x < 0 { fail Cause.bad_record_size(left) }
      @need_words(x + 1)
      @seen.records.push(List.filled(x, small(0)))
      Word { tag: 1, payload: i32(@seen.records.size - 1) }
    }
    "output" => {
      @need_words(1)
      @seen.results.push(target)
      target
    }
    "abort" => fail Cause.aborted(target)
    else => target
  }
}

fn Model.need_words(self, count: Int) {
  used = @seen.results.size + @seen.records.sum(record => record.size + 1)
  if used + count > @options.max_words { fail Cause.out_of_memory }
}

// Charges one cycle to the innermost pending instruction, and includes it for each pending pair
// and row.
fn Model.tick(edit self) {
  @seen.cycles += 1
  if @pending.last() is some(check) {
    @cost(check.pair).cycles += 1
    @row(check).cycles += 1
  } else {
    @seen.unchecked_cycles += 1
  }

  for pair in Set.of(@pending.map(check => check.pair)) { @cost(pair).inclusive_cycles += 1 }
  for check in Set.of(@pending) { @row(check).inclusive_cycles += 1 }
}

fn Model.cost(edit self, pair: Pair) -> edit Cost {
  if not @seen.costs.any(cost => cost.pair == pair) {
    @seen.costs.push(Cost { pair, direct: 0, dispatched: 0, cycles: 0, inclusive_cycles: 0 })
  }

  @seen.costs[@seen.costs.find_where(cost => cost.pair == pair) else panic("it was just added")]
}

fn Model.row(edit self, check: Check) -> edit Row {
  Check { site, pair } = check
  number = @seen.rows.find_where(row => row.site == site and row.pair == pair) else @seen.rows.size
  if number == @seen.rows.size {
    @seen.rows.push(Row { site, pair, direct: 0, dispatched: 0, cycles: 0, inclusive_cycles: 0 })
  }

  @seen.rows[number]
}

fn small(number: Int) -> Word { Word { tag: 0, payload: i32.wrap(number) } }
