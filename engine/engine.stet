// Runs translated code. It has to report just what core/machine.stet would.
import ../core/execute { Cause }
import ../core/instruction { register_count }
import ../core/machine { Options }
import ../core/meter { Cost }
import ../core/model { Model }
import ../core/packed { is_small, pack, unpack }
import ../core/records { Records }
import ../core/table { index_of }
import ../core/word { Word }
import ./code { Code }
import ./counts { Counts }
import ./cursor { Cursor, Shadow, longest_kind }
import ./slots { handler_base, leaf_base, program_base }
import ./state { State }

// About how many cycles the hot loop runs before it pauses, to hand its counts to the ledger.
const sprint_cycles = 1 << 20

pub data Run {
  cause: Cause?,          // This is none if the program halted.
  backtrace: List<Size>,  // After a fault, the instructions in progress, outermost first.
  cycles: Int,
  unchecked_cycles: Int,
  costs: List<Cost>,
  results: List<Word>,
  records: Records,
}

pub fn run(code: Code, arguments: [Word], options: Options) -> Run {
  require arguments.size <= register_count

  var state = State { code, options, slots: code.slots, free_words: options.max_words }

  for register, argument in arguments { state.slots[program_base + register] = pack(argument) }

  charge = code.entries[0].charge
  var cursor = Cursor {
    code,
    fuel: options.max_cycles - charge.cycles,
    unchecked: charge.unchecked,
    shadow: proof_only(Shadow { model: Model.start(code.setup(options), arguments) }),
  }

  while cursor.fuel >= 0 {
    state.pause_below = max(0, cursor.fuel - sprint_cycles)
    cursor = sprint(cursor, edit state)
    if cursor.fuel >= state.pause_below { break }
  }

  var counts = Counts {}
  cause = walk(edit cursor, edit counts, edit state)
  state.ledger.add_direct(counts)
  Run {
    cause,
    backtrace: if cause is none { [] } else { unwind(edit cursor, edit state) },
    cycles: options.max_cycles - cursor.fuel,
    unchecked_cycles: cursor.unchecked,
    costs: state.ledger.finish(),
    results: take state.results,
    records: take state.records,
  }
}

// The hot loop. It stops before a halt or a fault, or when it has to pause.
simd fn sprint(take start: Cursor, edit state: State) -> Cursor {
  var cursor = start, counts = Counts {}
  unpadded = cursor.code.ops[..cursor.code.ops.size - (longest_kind - 1)]
  loop {
    if cursor.perform_kind(unpadded[cursor.next].kind, edit counts, edit state) { continue }
    if cursor.fuel < state.pause_below or not cursor.dispatch(counts, edit state) { break }
  }

  state.ledger.add_direct(counts)
  cursor
}

// Finishes a run one op at a time, so that it can stop at exactly the right cycle.
fn walk(edit cursor: Cursor, edit counts: Counts, edit state: State) -> Cause? {
  var prepaid = paid_by_callers(cursor, state)
  loop {
    at = state.code.sites[cursor.next].at
    cycles_left = cursor.fuel + prepaid + state.code.entries[at].charge.cycles
    if cycles_left <= 0 { return :out_of_cycles }

    opcode = cursor.op().opcode
    if opcode is :halt { return none }
    if opcode is :resume {
      prepaid -= state.code.charge_after(state.frame.caller).cycles
    }

    if cursor.perform_one(edit counts, edit state) { continue }

    operand = state.slots[cursor.op().b]
    match opcode {
      :jump | :jump_if | :jump_unless => {}
      :abort => return :aborted(unpack(operand))
      :raw_divide => return :division_by_zero
      :new_record if not is_small(operand) or operand < 0 =>
        return :bad_record_size(unpack(operand))
      :new_record | :output => return :out_of_memory
      else => {
        pair = cursor.pair(state) else panic("any other op that fails is a checked one")
        tally = state.ledger.find(index_of(pair))
          else state.open_tally(index_of(pair))
          else return :missing_handler(pair)
        if cursor.depth(state) >= state.options.max_depth { return :too_deep }
        if cycles_left <= state.options.dispatch_cycles { return :out_of_cycles }
        prepaid += state.code.charge_after(cursor.next).cycles

        // Even a leaf gets a frame here, since the cycles may run out inside it.
        base = if state.ledger.tallies[tally].route.is_leaf { leaf_base } else { handler_base }
        cursor.enter(tally, base, counts, edit state)
      }
    }
  }
}

// After a fault, ends each handler, and takes back the cycles that were paid for and never ran.
// Returns the backtrace.
fn unwind(edit cursor: Cursor, edit state: State) -> List<Size> {
  // The cycles may have run out before this op, among instructions that needn't run.
  var at = state.code.sites[cursor.next].at
  at += min(0, cursor.fuel + paid_by_callers(cursor, state) + state.code.entries[at].charge.cycles)

  var backtrace: List<Size> = [at], unspent = state.code.entries[at].charge
  loop {
    cursor.fuel += unspent.cycles
    cursor.unchecked -= unspent.unchecked
    if cursor.depth(state) == 0 { break }
    cursor.leave(Counts {}, edit state)
    backtrace.push(state.code.sites[cursor.next].at)
    unspent = state.code.charge_after(cursor.next)
  }

  backtrace.reverse()
  backtrace
}

// The cycles that interrupted routines have paid for, and not yet run.
fn paid_by_callers(cursor: Cursor, state: State) -> Int {
  if cursor.depth(state) == 0 { return 0 }
  state.outer_frames.sum(frame => state.code.charge_after(frame.caller).cycles)
    + state.code.charge_after(state.frame.caller).cycles
}
