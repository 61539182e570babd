// Runs translated code. It's proved to report how core/model.stet ends.

part proofs/ends

import ../core/account
import ../core/execute { Cause }
import ../core/instruction { register_count }
import ../core/machine { Options }
import ../core/model { Ending, Model }
import ../core/packed { is_small, pack, unpack }
import ../core/run { Run, is_backtrace }
import ../core/table { index_of, pair_count }
import ../core/word { Word }
import ./code as translation { Charge, Code }
import ./counts { Counts }
import ./cursor as cursors { Cursor, Shadow, longest_kind }
import ./ledger { is_like, prepaid }
import ./slots { handler_base, leaf_base, program_base }
import ./state as stack { State }
import ./proofs/values

// About how many cycles the hot loop runs before it pauses, to hand its counts to the ledger.
const sprint_cycles = 1 << 20

pub fn run(code: Code, arguments: [Word], options: Options) -> Run {
  require arguments.size <= register_count

  spec first = Model.start(code.setup(options), arguments)

  proved require code.is_valid()
  claim never panics
  claim terminates
  claim result.describes(first.ending()) and result.cycles <= options.max_cycles

  var state = State { code, options, slots: code.slots, free_words: options.max_words }
  for register, argument in arguments { state.slots[program_base + register] = pack(argument) }

  charge = code.landings[0].charge
  var cursor = Cursor {
    code,
    fuel: options.max_cycles - charge.cycles,
    unchecked: charge.unchecked,
    shadow: proof_only(Shadow { model: first }.settled(code.flow())),
  }

  proof starts(cursor, state, arguments)
  while cursor.fuel >= 0 {
    invariant is_paused(cursor, state) and cursor.model().ending() == first.ending()
    decreases cursor.fuel

    spec was = state
    state.pause_below = max(0, cursor.fuel - sprint_cycles)
    proof cursors.after_bookkeeping(cursor, was, cursor, state)
    cursor = sprint(cursor, edit state)
    if cursor.fuel >= state.pause_below { break }
  }

  proof starts_walking(cursor, state)
  cursor.shadow = proof_only(Shadow { ..cursor.shadow, is_walking: true })
  var counts = Counts {}
  cause = walk(edit cursor, edit counts, edit state)
  cursor.hand_over(counts, edit state)
  proof ends(cursor, state, cause)
  Run {
    cause,
    backtrace: if cause is none { [] } else { unwind(edit cursor, edit state) },
    cycles: options.max_cycles - cursor.fuel,
    unchecked_cycles: cursor.unchecked,
    costs: state.ledger.finish(),
    results: take state.results,
    records: take state.records,
  }
}

// The hot loop. It stops before a halt or a fault, or when it has to pause.
simd fn sprint(take start: Cursor, edit state: State) -> Cursor {
  proved require is_paused(start, state) and start.fuel >= 0
  claim never panics
  claim terminates
  claim is_paused(result, state) and result.continues(start)

  var cursor = start, counts = Counts {}
  unpadded = cursor.code.ops[..cursor.code.ops.size - (longest_kind - 1)]
  loop {
    invariant cursor.is_ready(state) and cursor.continues(start)

    // All that's been paid for is within max_cycles, so no step here has to test that.
    invariant cursor.slack() >= 0 and counts == cursor.shadow.counts
    decreases (cursor.work_left(), pair_count - state.ledger.tallies.size)

    if cursor.perform_kind(unpadded[cursor.next].kind, edit counts, edit state) { continue }
    proof cursors.knows_the_fuel(cursor, state)
    proof if cursor.shadow.is_blocked() { cursors.is_stopped(cursor, state) }
    if cursor.fuel < state.pause_below or not cursor.dispatch(counts, edit state) { break }
  }

  proof cursors.knows_the_fuel(cursor, state)
  cursor.hand_over(counts, edit state)
  cursor
}

// Finishes a run one op at a time, so that it can stop at exactly the right cycle.
fn walk(edit cursor: Cursor, edit counts: Counts, edit state: State) -> Cause? {
  proved require cursor.is_ready(state)
    and cursor.shadow.is_walking
    and counts == cursor.shadow.counts
  claim never panics
  claim terminates
  claim cursor.is_ready(state) and cursor.continues(old cursor) and counts == cursor.shadow.counts
  claim stops_for(cursor.model(), result)

  var paid = paid_by_callers(cursor, state)
  loop {
    // The engine keeps with the model, and `paid` is what the waiting routines have paid ahead.
    invariant cursor.is_ready(state)
      and cursor.continues(old cursor)
      and is_like(paid, prepaid(cursor.shadow.pending))
    decreases cursor.work_left()

    left = cycles_left(cursor, state, paid)
    if left <= 0 { return :out_of_cycles }

    proof cursors.reads_operands(cursor, state)
    opcode = cursor.op().opcode
    if opcode is :halt { return none }
    if opcode is :resume {
      proof knows_the_caller(cursor, state)
      paid -%= state.code.charge_after(state.frame.caller).cycles
    }

    if cursor.perform_one(edit counts, edit state) or opcode is :jump | :jump_if | :jump_unless {
      continue
    }

    pair = cursor.pair(state) else return cause_of_failure(cursor, state)
    spec was = state
    found = state.ledger.find(index_of(pair)) else state.open_tally(index_of(pair))
    proof if was.ledger.find(index_of(pair)) is none {
      cursors.after_opening(cursor, was, cursor, state, pair, found)
    }

    proof may_fault(cursor, state, pair, found)
    tally = found else return :missing_handler(pair)
    if cursor.depth(state) >= state.options.max_depth { return :too_deep }
    if left <= state.options.dispatch_cycles { return :out_of_cycles }
    paid +%= state.code.charge_after(cursor.next).cycles

    // Even a leaf gets a frame here, since the cycles may run out inside it.
    base = if state.ledger.tallies[tally].route.is_leaf { leaf_base } else { handler_base }
    cursor.enter(tally, base, counts, edit state)
  }
}

// The cycles that are left for the next op. They may have run out before it, among instructions
// that needn't run, and then this says by how many.
inline fn cycles_left(cursor: Cursor, state: State, paid: Int) -> Int {
  spec model = cursor.model()

  proved require cursor.is_ready(state)
    and cursor.shadow.is_walking
    and is_like(paid, prepaid(cursor.shadow.pending))
  claim never panics
  claim if result > 0 { result == model.cycles_left() } else { stops_for(model, :out_of_cycles) }
  claim cursor.code.details[cursor.next].at + min(0, result) == model.running.at

  proof knows_the_detail(cursor, state)
  proof cursors.knows_the_fuel(cursor, state)
  proof unfold model.step()
  at = state.code.details[cursor.next].at
  cursor.fuel +% paid +% state.code.landings[at].charge.cycles
}

// Why an unchecked op couldn't finish.
fn cause_of_failure(cursor: Cursor, state: State) -> Cause {
  proved require cursor.is_ready(state) and cursor.shadow.is_blocked()
  proved require cursor.exact_pair() is none and cursor.op().opcode is not (:halt | :resume)
  claim never panics
  claim stops_for(cursor.model(), result)

  proof unfold cursor.model().step()
  proof cursors.reads_operands(cursor, state)
  operand = state.slots[cursor.op().b]
  match cursor.op().opcode {
    :abort => :aborted(unpack(operand))
    :raw_divide => :division_by_zero
    :new_record if not is_small(operand) or operand < 0 => :bad_record_size(unpack(operand))
    else => :out_of_memory
  }
}

// After a fault, ends each handler, and takes back the cycles that were paid for and never ran.
// Returns the backtrace.
fn unwind(edit cursor: Cursor, edit state: State) -> List<Size> {
  spec model = (old cursor).model()

  proved require cursor.is_ready(state)
    and cursor.shadow.is_walking
    and cursor.shadow.counts == Counts {}
  claim never panics
  claim terminates
  claim is_backtrace(result, model) and has_totals(cursor, state, model)

  proof cursors.has_its_books(cursor, state)
  proof cursors.knows_the_op(cursor, state)
  proof knows_the_detail(cursor, state)
  left = cycles_left(cursor, state, paid_by_callers(cursor, state))
  at = state.code.details[cursor.next].at + min(0, left)

  var backtrace: List<Size> = [at], unspent = state.code.landings[at].charge
  spec var books = cursor.books()
  spec var depth = model.waiting.size
  loop {
    invariant 0 <= depth <= model.waiting.size
      and cursor.has_books(state, Counts {}, model.waiting[..depth], books)
    invariant books == books.paying(unspent) and books.max_cycles == state.options.max_cycles
    invariant books.account.has_figures_of(model.account)
    invariant cursor.next < cursor.code.ops.size and cursor.op().is_in_program() == (depth == 0)
    invariant backtrace.size == model.waiting.size - depth + 1 and backtrace[0] == at
    invariant every done in 1..backtrace.size {
      backtrace[done] == model.waiting[model.waiting.size - done].at
    }

    decreases depth

    proof ledger.after_paying(
      state.ledger,
      Counts {},
      cursor.fuel,
      cursor.unchecked,
      books,
      Charge {},
      cursor.fuel +% unspent.cycles,
      cursor.unchecked -% unspent.unchecked,
    )
    cursor.fuel +%= unspent.cycles
    cursor.unchecked -%= unspent.unchecked
    spec books = books.paying(Charge {})
    if cursor.depth(state) == 0 { break }

    cursor.leave(Counts {}, edit state, proof_only(model.waiting[..depth]), proof_only(books))
    prove model.waiting[..depth][..depth - 1] == model.waiting[..depth - 1]
    spec books = books.leave()
    spec depth -= 1
    proof cursors.waits_at(cursor.code, model.waiting[depth], cursor.next)
    backtrace.push(state.code.details[cursor.next].at)
    unspent = state.code.charge_after(cursor.next)
  }

  proof ledger.is_exact(state.ledger, cursor.fuel, cursor.unchecked, books)
  prove every count in 0..=pair_count { books.account.costs(count) == model.account.costs(count) }
  backtrace.reverse()
  backtrace
}

// The cycles that interrupted routines have paid for, and not yet run.
fn paid_by_callers(cursor: Cursor, state: State) -> Int {
  spec pending = cursor.shadow.pending

  proved require cursor.is_ready(state) and cursor.shadow.is_walking
  claim never panics
  claim terminates
  claim is_like(result, prepaid(pending))

  proof knows_the_callers(cursor, state)
  if cursor.depth(state) == 0 { return 0 }

  var paid = 0
  for depth, frame in state.outer_frames {
    invariant is_like(paid, prepaid(pending[..depth]))

    paid +%= state.code.charge_after(frame.caller).cycles
  }

  paid +% state.code.charge_after(state.frame.caller).cycles
}
