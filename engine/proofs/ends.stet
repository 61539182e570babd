// What's proved of a run's two ends: how it starts, and how it stops and reports.

part of engine

spec fn has_totals(cursor: Cursor, state: State, last: Model) -> Bool {
  0 <= last.account.cycles() <= state.options.max_cycles
    and cursor.fuel == state.options.max_cycles - last.account.cycles()
    and cursor.unchecked == last.account.charged(none)
    and state.ledger.costs(pair_count) == last.account.costs(pair_count)
}

spec fn stops_for(model: Model, cause: Cause?) -> Bool {
  if cause is some(fault) { return model.step() == :fault(fault) }
  model.cycles_left() > 0 and model.instruction().opcode is :halt
}

// Whether the hot loop could start here, or else the walk.
spec fn is_paused(cursor: Cursor, state: State) -> Bool {
  cursor.is_ready(state)
    and not cursor.shadow.is_walking
    and cursor.shadow.counts == Counts {}
    and cursor.base() != leaf_base
    and cursor.fuel == cursor.slack()
}

spec fn has_arguments(held: slots.Slots, code: Code, arguments: [Word]) -> Bool {
  every slot, value in held {
    value == if slot < arguments.size { pack(arguments[slot]) } else { code.slots[slot] }
  }
}

proof fn starts(cursor: Cursor, state: State, arguments: [Word]) {
  spec code = cursor.code
  spec options = state.options
  spec shadow = Shadow { model: Model.start(code.setup(options), arguments) }

  require code.is_valid()
    and arguments.size <= register_count
    and has_arguments(state.slots, code, arguments)
  require identical(state, State {
    code,
    options,
    slots: state.slots,
    ledger: state.ledger,
    free_words: options.max_words,
  })

  require state.ledger.is_blank()
    and cursor.next == 0
    and cursor.shadow == shadow.settled(code.flow())
  require cursor.fuel == options.max_cycles - code.charge_at(0).cycles
    and cursor.unchecked == code.charge_at(0).unchecked

  claim is_paused(cursor, state) and cursor.model().ending() == shadow.model.ending()

  first = Cursor { ..cursor, shadow }
  translation.has_a_sound_flow(code)
  values.starts_with_origins(code.flow(), shadow.model.running)
  stack.has_no_frames(state)
  ledger.at_first(state.ledger, cursor.fuel, first.books())
  unfold cursors.has_routes(state.ledger, code, options.dispatch_cycles)
  prove first.follows(state) by { unfold first.follows(state) }
  cursors.knows_the_fuel(first, state)
  cursors.settles(first, state)
}

proof fn starts_walking(cursor: Cursor, state: State) {
  require is_paused(cursor, state)

  spec walking = Cursor { ..cursor, shadow: Shadow { ..cursor.shadow, is_walking: true } }

  claim walking.is_ready(state)

  unfold cursor.follows(state)
}

// The next op is only ahead of the model if the cycles ran out between them.
proof fn knows_the_detail(cursor: Cursor, state: State) {
  require cursor.is_ready(state)

  spec code = cursor.code
  spec at = cursor.model().running.at
  spec there = code.details[cursor.next].at

  claim 0 <= at <= there < code.landings.size and (at == there or cursor.model().cycles_left() == 0)
  claim code.charge_at(at).cycles == code.charge_at(there).cycles + there - at

  unfold cursor.follows(state)
  if cursor.shadow.uncleared == 0 { translation.leads_to_an_op(code, at) }
}

spec fn has_paid(code: Code, frame: stack.Frame, call: ledger.Pending) -> Bool {
  frame.caller < code.details.size
    and code.details[frame.caller].at + 1 < code.landings.size
    and call.ahead == code.landings[code.details[frame.caller].at + 1].charge
}

proof fn knows_the_callers(cursor: Cursor, state: State) {
  require cursor.is_ready(state) and cursor.shadow.is_walking

  spec pending = cursor.shadow.pending
  spec waiting = cursor.model().waiting

  claim cursor.depth(state) == waiting.size and pending.size == waiting.size
  claim every depth, frame in state.outer_frames { has_paid(cursor.code, frame, pending[depth]) }
  claim if pending.last() is some(call) { has_paid(cursor.code, state.frame, call) }

  cursors.knows_the_op(cursor, state)
  stack.has_each_frame(state, waiting, pending)
  prove every depth, frame in state.outer_frames {
    has_paid(cursor.code, frame, pending[depth])
  } by {
    cursors.waits_at(cursor.code, waiting[depth], frame.caller)
  }

  if waiting.last() is some(caller) { cursors.waits_at(cursor.code, caller, state.frame.caller) }
}

proof fn knows_the_caller(cursor: Cursor, state: State) {
  require cursor.is_ready(state) and cursor.shadow.is_walking and cursor.has_cycles()
  require cursor.op().opcode is :resume

  spec pending = cursor.shadow.pending

  claim pending.last() is some(call)
    and has_paid(cursor.code, state.frame, call)
    and prepaid(pending) == prepaid(pending[..pending.size - 1]) + call.ahead.cycles

  cursors.is_resuming(cursor, state)
  knows_the_callers(cursor, state)
}

// A dispatch faults for a missing handler, then for the depth, and then for the cycles.
proof fn may_fault(cursor: Cursor, state: State, pair: table.Pair, tally: Int?) {
  spec model = cursor.model()

  require cursor.is_ready(state) and cursor.shadow.is_walking and cursor.shadow.is_blocked()
  require cursor.exact_pair() == pair and state.ledger.find(index_of(pair)) == tally
  require tally is not none or model.setup.table.select(pair) is none

  claim cursor.depth(state) == model.waiting.size
  claim cursor.code.details[cursor.next].at == model.running.at
    and 0 <= model.running.at + 1 < cursor.code.landings.size
  claim if tally is none {
    stops_for(model, :missing_handler(pair))
  } else if model.waiting.size >= state.options.max_depth {
    stops_for(model, :too_deep)
  } else {
    model.cycles_left() > state.options.dispatch_cycles or stops_for(model, :out_of_cycles)
  }

  cursors.is_stopped(cursor, state)
  cursors.waits_at(cursor.code, model.running, cursor.next)
  if tally is some(number) { cursors.knows_the_route(cursor, state, pair, number) }
}

// Once the walk has stopped, the model's ending is at hand. After a halt, so are its totals.
proof fn ends(cursor: Cursor, state: State, cause: Cause?) {
  spec model = cursor.model()
  spec ending = model.ending()

  require cursor.is_ready(state) and cursor.shadow.is_walking and cursor.shadow.counts == Counts {}
  require stops_for(model, cause)

  claim ending.cause == cause
    and ending.last.results == state.results
    and ending.last.records == state.records
  claim if cause is none { has_totals(cursor, state, ending.last) } else { ending.last == model }

  cursors.has_its_books(cursor, state)
  if cause is none {
    cursors.knows_the_op(cursor, state)
    translation.has_a_landing(cursor.code, model.running.at)
    ledger.after_spending(state.ledger, Counts {}, cursor.fuel, cursor.unchecked, cursor.books())
    ledger.is_exact(state.ledger, cursor.fuel, cursor.unchecked, cursor.books().spend())
  }
}
