// Follows the values in the program and its handlers. An operand that's known to be a constant or a
// copy is read from its origin, and an instruction whose result is then never read needn't run. No
// caller can tell, since a report doesn't show registers.
import ../core/instruction { Instruction, Opcode, Register, register_count }
import ../core/packed { with_tag }
import ./layout { Place, is_layout }
import ./slots { Base, Constants, Slot, program_base, zero_slot }

// One bit for each register.
pub type RegisterSet = u16

pub spec fn has(set: RegisterSet, register: Register) -> Bool { set & only(register) != 0 }

// For each register, a slot that has its value.
pub type Origins = [Slot; register_count]

// A handler is given r0 to r2, and its other registers start as 0.
pub const handler_inputs = 3

// What's known just before each instruction.
pub data Flow {
  code: List<Instruction>,
  places: List<Place>,
  constants: Constants,
  origins: List<Origins?>,  // These are none if it can't be reached.
  live: List<RegisterSet>,  // The registers that are read before they're next written.
}

pub spec fn Flow.has_shape(self) -> Bool {
  is_layout(@code, @places) and @origins.size == @code.size and @live.size == @code.size
}

pub spec fn Flow.is_sound(self) -> Bool {
  @has_shape() and every at in 0..@code.size {
    starts_rightly(@places, @origins, at)
      and passes_on(@code, @places, @constants, @origins, at)
      and @live[at] == @needs(at)
  }
}

pub fn analyze(code: [Instruction], places: [Place]) -> Flow {
  proved require is_layout(code, places)
  claim never panics
  claim terminates
  claim result.is_sound() and result.code == code and result.places == places

  var constants = Constants.new()
  origins = find_origins(code, places, edit constants)
  var flow = Flow { code, places, constants, origins, live: List.filled(code.size, 0) }
  flow.find_live()
  flow
}

fn Flow.find_live(edit self) {
  proved require @has_shape() and every set in @live { set == 0 }
  claim terminates
  claim identical(self, Flow { ..old self, live: @live }) and @has_shape()
  claim every at in 0..@code.size { @live[at] == @needs(at) }

  predecessors = find_predecessors(@code)
  var pending = List<Size>.filled_by(@code.size, at => at)
  while pending.pop() is some(at) {
    invariant @has_shape() and every other in pending { other < @code.size }
    invariant every at in 0..@code.size { pending.has(at) or @live[at] == @needs(at) }
    invariant every at in 0..@code.size { is_within(@live[at], @needs(at)) }
    decreases (@live.sum(set => Int(u16.max_value() - set)), pending.size)

    spec before = self
    needed = @needs(at)
    prove is_within(@live[at], needed) and @live[at] <= needed
    if replace(edit @live[at], needed) != needed { pending.extend(predecessors[at]) }
    prove every other in 0..@code.size { is_within(@live[other], @needs(other)) } by {
      needs_no_less(before, self, other)
    }
  }
}

spec fn is_within(part: RegisterSet, whole: RegisterSet) -> Bool { part & ~whole == 0 }

// The live sets only grow, which is why the search for them ends.
proof fn needs_no_less(before: Flow, after: Flow, at: Size) {
  require before.has_shape()
    and at < before.code.size
    and identical(after, Flow { ..before, live: after.live })
  require after.has_shape()
    and every other, set in before.live { is_within(set, after.live[other]) }
  claim is_within(before.needs(at), after.needs(at))

  prove is_within(before.live_after(at), after.live_after(at))

  if before.origins[at] is some(known) {
    reading = registers_read(before.code[at], known)
    prove is_within(before.kept(at), after.kept(at))
    joins_within(
      before.kept(at),
      after.kept(at),
      if before.runs(at) { reading } else { 0 },
      if after.runs(at) { reading } else { 0 },
    )
  }
}

proof fn joins_within(a: RegisterSet, more_a: RegisterSet, b: RegisterSet, more_b: RegisterSet) {
  require is_within(a, more_a) and (b == 0 or b == more_b)
  claim is_within(a | b, more_a | more_b) by bits
}

fn find_predecessors(code: [Instruction]) -> List<List<Size>> {
  proved require every at in 0..code.size { stays_within(code[at], at, code.size) }
  claim result.size == code.size and lists_predecessors(result, code, code.size)

  var predecessors = List.filled(code.size, List<Size>())
  for at, instruction in code {
    each_successor(instruction, at, next => predecessors[next].push(at))
  }

  predecessors
}

spec fn stays_within(instruction: Instruction, at: Int, size: Int) -> Bool {
  (not instruction.is_jump() or 0 <= at + instruction.immediate < size)
    and (not instruction.can_continue() or at + 1 < size)
}

pub spec fn leads_to(instruction: Instruction, at: Int, next: Int) -> Bool {
  instruction.is_jump() and next == at + instruction.immediate
    or instruction.can_continue() and next == at + 1
}

spec fn lists_predecessors(lists: [List<Size>], code: [Instruction], count: Int) -> Bool {
  require count <= code.size

  every next, list in lists {
    (every at in list { at < count })
      and every at in 0..count { not leads_to(code[at], at, next) or list.has(at) }
  }
}

pub fn Flow.live_after(self, at: Size) -> RegisterSet {
  proved require @has_shape() and at < @code.size

  instruction = @code[at]
  jumping = if instruction.is_jump() { @live[at + instruction.immediate] } else { 0 }
  jumping | if instruction.can_continue() { @live[at + 1] } else { 0 }
}

// Whether an instruction has to run.
pub fn Flow.runs(self, at: Size) -> Bool {
  proved require @has_shape() and at < @code.size

  @origins[at] is not none and (has_effect(@code[at]) or @live_after(at) & only(@code[at].a) != 0)
}

// The registers that an instruction leaves alone, and that are read later.
pub fn Flow.kept(self, at: Size) -> RegisterSet {
  proved require @has_shape() and at < @code.size

  @live_after(at) & ~registers_written(@code[at])
}

// The registers that have to be live before an instruction, given those that are after it.
pub fn Flow.needs(self, at: Size) -> RegisterSet {
  proved require @has_shape() and at < @code.size

  known = @origins[at] else return 0
  @kept(at) | if @runs(at) { registers_read(@code[at], known) } else { 0 }
}

// Returns the origins before each instruction, or none if it can't be reached.
fn find_origins(code: [Instruction], places: [Place], edit constants: Constants) -> List<Origins?> {
  proved require is_layout(code, places)
  claim terminates
  claim result.size == code.size
  claim every at in 0..code.size {
    starts_rightly(places, result, at) and passes_on(code, places, constants, result, at)
  }

  var origins = List<Origins?>.filled(code.size, none), pending = List<Size>()
  for at, place in reverse places {
    invariant origins.size == code.size and every other in pending { other < code.size }
    invariant every done in at..code.size { starts_rightly(places, origins, done) }
    invariant every other in 0..code.size { origins[other] is none or pending.has(other) }

    if at > 0 and not place.starts_handler { continue }
    origins[at] = origins_at_start(place.base)
    pending.push(at)
  }

  while pending.pop() is some(at) {
    invariant origins.size == code.size and every other in pending { other < code.size }
    invariant every at in 0..code.size { starts_rightly(places, origins, at) }
    invariant every at in 0..code.size {
      pending.has(at) or passes_on(code, places, constants, origins, at)
    }

    decreases (left_to_forget(origins, places), pending.size)

    base = places[at].base
    var leaving = copy origins[at] else continue
    follow(code[at], base, edit leaving, edit constants)
    each_successor(code[at], at, next => {
      spec before = origins
      if merge(edit origins[next], leaving, base) { pending.push(next) }
      proof forgets_at(before, origins, places, next)
    })
  }

  origins
}

// Each change of an instruction's origins forgets one, which is why the search for them ends.
spec fn knowledge(known: Origins?, base: Base) -> Int {
  claim result >= 0

  origins = known else return register_count + 1
  range_list(0, register_count).count(register => origins[register] != base + register)
}

spec fn left_to_forget(origins: [Origins?], places: [Place]) -> Int {
  require origins.size == places.size
  claim result >= 0

  range_list(0, origins.size).sum(at => knowledge(origins[at], places[at].base))
}

proof fn forgets_at(before: [Origins?], after: [Origins?], places: [Place], at: Int) {
  require before.size == places.size
    and 0 <= at < places.size
    and after.size == places.size
    and after == before.with_item_at(at, after[at])
  claim left_to_forget(after, places) - left_to_forget(before, places)
    == knowledge(after[at], places[at].base) - knowledge(before[at], places[at].base)
}

pub fn origins_at_start(base: Base) -> Origins {
  claim every register in 0..register_count {
    result[register]
      == if base == program_base or register < handler_inputs { base + register } else { zero_slot }
  }

  var origins = [zero_slot; register_count]
  inputs = if base == program_base { register_count } else { handler_inputs }
  for register in 0..inputs { origins[register] = base + u8(register) }
  origins
}

// Keeps just what's true of another way to arrive too. Returns whether that changed anything.
fn merge(edit known: Origins?, arriving: Origins, base: Base) -> Bool {
  claim known is some(merged)
    and follows_from(merged, arriving, base)
    and (old known is none or follows_from(merged, old known else merged, base))
  claim if result {
    knowledge(known, base) < knowledge(old known, base)
  } else {
    known == old known
  }

  var merged = known else arriving
  for register, edit origin in merged {
    if origin != arriving[register] { origin = base + u8(register) }
  }

  replace(edit known, merged) != merged
}

// It's always safe to forget an origin, and read the register itself.
pub spec fn follows_from(weaker: Origins, stronger: Origins, base: Base) -> Bool {
  every register in 0..register_count {
    weaker[register] == stronger[register] or weaker[register] == base + register
  }
}

pub spec fn starts_rightly(places: [Place], origins: [Origins?], at: Int) -> Bool {
  require 0 <= at < places.size, origins.size == places.size

  if at > 0 and not places[at].starts_handler { return true }
  origins[at] is some(known)
    and follows_from(known, origins_at_start(places[at].base), places[at].base)
}

// Whether all that's known after an instruction follows from what was known before it.
pub spec fn passes_on(
  code: [Instruction],
  places: [Place],
  constants: Constants,
  origins: [Origins?],
  at: Int,
) -> Bool {
  require 0 <= at < code.size, places.size == code.size, origins.size == code.size

  before = origins[at] else return true
  every next in 0..code.size {
    if leads_to(code[at], at, next) {
      origins[next] is some(after)
        and may_become(before, after, code[at], places[at].base, constants)
    }
  }
}

pub spec fn may_become(
  before: Origins,
  after: Origins,
  instruction: Instruction,
  base: Base,
  constants: Constants,
) -> Bool {
  Instruction { opcode, a, b, immediate, .. } = instruction
  every register in 0..register_count {
    origin = after[register]
    if origin == base + register {
      true
    } else if not may_write(opcode) {
      origin == before[register]
    } else if register != a {
      origin == before[register] and origin != base + a
    } else if opcode is :constant {
      constants.holds(origin, with_tag(b, immediate))
    } else {
      opcode is :move and origin == before[b]
    }
  }
}

fn follow(instruction: Instruction, base: Base, edit origins: Origins, edit constants: Constants) {
  claim may_become(old origins, origins, instruction, base, constants)
    and constants.extends(old constants)

  if not may_write(instruction.opcode) { return }

  Instruction { opcode, a, b, immediate, .. } = instruction
  origin = match opcode {
    :constant => constants.place(with_tag(b, immediate)) else (base + a)
    :move => origins[b]
    else => base + a
  }

  // Any copies of the old value are now on their own.
  for register, edit other in origins {
    if other == base + a { other = base + u8(register) }
  }

  origins[a] = origin
}

inline fn each_successor(instruction: Instruction, at: Size, visit: fn(Size)) {
  if instruction.is_jump() { visit(at + instruction.immediate) }
  if instruction.can_continue() { visit(at + 1) }
}

// Whether it may change register a. A field store does, if it goes to a handler.
pub fn may_write(opcode: Opcode) -> Bool { opcode.operands is :a_b | :a_b_c | :a_b_tag | :a_word }

// Whether it may do more than change register a, as by faulting or going to a handler.
pub fn has_effect(instruction: Instruction) -> Bool {
  not may_write(instruction.opcode)
    or instruction.operation() is not none
    or instruction.opcode is :raw_divide | :new_record
}

pub fn registers_written(instruction: Instruction) -> RegisterSet {
  if may_write(instruction.opcode) { only(instruction.a) } else { 0 }
}

fn registers_read(instruction: Instruction, origins: Origins) -> RegisterSet {
  a = register_in(origins[instruction.a])
  b = register_in(origins[instruction.b])
  c = register_in(origins[instruction.c])
  match instruction.opcode.operands {
    :nothing | :a_word | :offset => 0
    :a | :a_offset => a
    :a_b | :a_b_tag => b
    :a_b_c => if instruction.opcode is :set_field { a | b | c } else { b | c }
  }
}

fn register_in(slot: Slot) -> RegisterSet {
  if slot < zero_slot { only(slot % register_count) } else { 0 }
}

pub fn only(register: Register) -> RegisterSet { u16(1) << register }

// The lowest register in a set, and the set without it.
pub inline fn first_of(set: RegisterSet) -> Register {
  require set != 0

  claim has(set, result) and every register in 0..result { not has(set, register) }

  u8(set.trailing_zeros())
}

pub inline fn without_first(set: RegisterSet) -> RegisterSet {
  require set != 0

  claim result < set
  claim every register in 0..register_count {
    has(result, u8(register)) == (has(set, u8(register)) and register != first_of(set))
  }

  set & (set - 1)
}

pub inline fn last_of(set: RegisterSet) -> Register {
  require set != 0

  claim has(set, result)
    and every register in result + 1..register_count { not has(set, u8(register)) }

  u8(set.bit_width() - 1)
}
