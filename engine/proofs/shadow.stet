// The proof that the engine follows the model. A cursor carries the model's state as its shadow,
// and this says what it means for the two to agree. None of it runs.

part of cursor

// What a proof keeps beside the cursor.
pub spec data Shadow {
  model: Model,
  uncleared: RegisterSet = 0,   // The registers that a new handler has yet to clear.
  pending: List<Pending> = [],  // One for each handler that has a frame.
  counts: Counts = Counts {},
  is_walking: Bool = false,  // Whether the hot loop has finished, so that a leaf gets a frame.
}

// The innermost of some waiting routines.
spec fn innermost(waiting: [Routine], pending: [Pending]) -> Caller {
  require not waiting.is_empty(), not pending.is_empty()

  Caller {
    routine: waiting[waiting.size - 1],
    waiting: waiting[..waiting.size - 1],
    pending: pending[..pending.size - 1],
  }
}

pub spec fn Cursor.model(self) -> Model { @shadow.model }
pub spec fn Cursor.base(self) -> Base { base_at(@code.flow(), @model().running.at) }

pub spec fn Cursor.is_frameless(self) -> Bool { not @shadow.is_walking and @base() == leaf_base }

// A leaf that has no frame was charged for as it started, so the books are as they'll be after it.
pub spec fn Cursor.books(self) -> Books {
  (model, charge) = (@model(), @code.charge_at(@model().running.at))
  books = Books {
    max_cycles: model.setup.options.max_cycles,
    account: model.account,
    pending: @shadow.pending,
    ahead_cycles: charge.cycles,
    ahead_unchecked: charge.unchecked,
  }

  if not @is_frameless() or model.waiting.is_empty() { return books }
  caller = model.waiting[model.waiting.size - 1]
  Books {
    ..books.paying(@code.charge_at(caller.at + 1)),
    account: model.account.spend(max(0, charge.cycles)).leave(),
  }
}

// The exact figure for the fuel. Unless it's negative, all that's been paid for can run.
pub spec fn Cursor.slack(self) -> Int { slack_of(@code, @shadow) }

spec fn slack_of(code: Code, shadow: Shadow) -> Int {
  opaque

  Cursor { code, fuel: 0, unchecked: 0, shadow }.books().fuel()
}

// This falls with every op.
pub spec fn Cursor.work_left(self) -> Int { @model().cycles_left() * (1 << 16) + @shadow.uncleared }

pub spec fn Cursor.follows(self, state: State) -> Bool {
  opaque

  claim not result or @code.is_valid() and @code.has_shape() and identical(state.code, @code)
  claim not result or @model().cycles_left() >= 0 and state.pause_below >= 0

  (model, flow) = (@model(), @code.flow())
  @code.is_valid()
    and @code.has_shape()
    and identical(state.code, @code)
    and model.setup == @code.setup(state.options)
    and model.cycles_left() >= 0
    and state.pause_below >= 0
    and arrives(
      @code.details,
      @code.size(),
      @code.landings,
      @next,
      @shadow.uncleared,
      model.running.at,
    )
    and @has_latest(state)
    and flow.constants.are_in(state.slots)
    and is_loaded(flow, model.running, @shadow.uncleared, state.slots)
    and @has_callers(state)
    and has_memory(state, model)
    and state.ledger.agrees(@shadow.counts, @fuel, @unchecked, @books())
    and has_routes(state.ledger, @code, state.options.dispatch_cycles)
    and (@shadow.is_walking or @may_sprint(state))
}

// Whether a chained step would find its first operand in `last`.
pub spec fn Cursor.has_latest(self, state: State) -> Bool {
  @code.has_shape()
    and (@next >= @code.size()
      or not @code.source.can_chain[@next]
      or @last == state.slots[@code.ops[@next].b])
}

spec fn Cursor.has_callers(self, state: State) -> Bool {
  (waiting, flow) = (@model().waiting, @code.flow())
  if waiting.is_empty() {
    return @base() == program_base and state.has_frames([], @shadow.pending)
  }

  if @base() == program_base or not is_kept(flow, waiting[0], state.slots) { return false }
  if base_at(flow, waiting[0].at) != program_base { return false }
  if not @is_frameless() { return state.has_frames(waiting, @shadow.pending) }

  depth = waiting.size - 1
  state.has_frames(waiting[..depth], @shadow.pending)
    and is_waiting(@code, waiting[depth], state.leaf_caller)
    and base_at(flow, waiting[depth].at) == base_for(depth)
    and is_kept(flow, waiting[depth], state.slots)
}

pub spec fn has_memory(state: State, model: Model) -> Bool {
  state.records == model.records
    and state.results == model.results
    and state.free_words == model.free_words()
}

// Whether each tally has its pair's route, with the dispatch added to its charge.
pub spec fn has_routes(ledger: Ledger, code: Code, dispatch_cycles: u16) -> Bool {
  opaque

  every pair: Pair {
    if ledger.tally_for(pair) is some(tally) {
      code.routes.get(code.route_of[index_of(pair)]) is some(route)
        and is_charged(tally.route, route, dispatch_cycles)
    }
  }
}

// What the hot loop takes for granted: no leaf has a frame, and the program may call any handler
// that has a tally.
spec fn Cursor.may_sprint(self, state: State) -> Bool {
  (state.options.max_depth > 0 or state.ledger.tallies.is_empty())
    and every each in @shadow.pending { not is_leaf_pair(@code, each.pair) }
}

spec fn is_leaf_pair(code: Code, pair: Pair) -> Bool {
  opaque

  code.routes.get(code.route_of[index_of(pair)]) is some(route) and route.is_leaf
}

// The shadow has also passed the instructions that needn't run, or as many as it has cycles for.
pub spec fn Cursor.is_ready(self, state: State) -> Bool {
  @follows(state)
    and @next < @code.size()
    and @has_latest(state)
    and is_settled(@code.flow(), @shadow)
}

pub spec fn is_settled(flow: Flow, shadow: Shadow) -> Bool {
  opaque

  at = shadow.model.running.at
  not (flow.has_shape() and 0 <= at < flow.code.size)
    or shadow.uncleared != 0
    or shadow.model.cycles_left() <= 0
    or flow.runs(at)
}

pub spec fn Shadow.settled(self, flow: Flow) -> Shadow {
  opaque

  decreases max(0, @model.cycles_left())

  if is_settled(flow, self) { return self }
  :next(model) = @model.step() else return self
  Shadow { ..self, model }.settled(flow)
}

// The shadow after the model's next step.
spec fn Shadow.stepped(self, counts: Counts) -> Shadow {
  :next(model) = @model.step() else return self
  Shadow { ..self, model, counts }
}

// Whether it's the same run as before, and no further from its end.
pub spec fn Cursor.continues(self, before: Cursor) -> Bool {
  identical(@code, before.code)
    and @shadow.is_walking == before.shadow.is_walking
    and @model().ending() == before.model().ending()
    and @work_left() <= before.work_left()
}

pub spec fn Cursor.has_cycles(self) -> Bool { @slack() >= 0 or @model().cycles_left() > 0 }

// Whether the next instruction can't finish by itself.
pub spec fn Shadow.is_blocked(self) -> Bool {
  opaque

  @uncleared == 0
    and @model.cycles_left() > 0
    and if @model.instruction().operation() is some(operation) {
      @model.direct_answer(operation) is none
    } else {
      @model.step() is not :next(_)
    }
}

pub proof fn knows_the_fuel(cursor: Cursor, state: State) {
  require cursor.follows(state)

  spec slack = cursor.slack()

  claim slack == cursor.books().fuel() and is_like(cursor.fuel, slack)
  claim slack < cursor.model().cycles_left() <= Int.max_value()
  claim slack < Int.min_value() or cursor.fuel == slack

  (code, model) = (cursor.code, cursor.model())
  unfold cursor.follows(state)
  translation.has_a_landing(code, model.running.at)
  if cursor.is_frameless() {
    at = model.waiting[model.waiting.size - 1].at
    translation.has_a_landing(code, at)
  }
}

pub proof fn knows_the_op(cursor: Cursor, state: State) {
  require cursor.follows(state)

  spec code = cursor.code
  spec op = code.ops[cursor.next]

  claim cursor.next < code.size() and cursor.has_latest(state)
  claim cursor.base() <= op.a < cursor.base() + register_count
  claim (cursor.base() == program_base) == cursor.model().waiting.is_empty()
  claim fusion.fits(op.kind, code.ops, code.details, code.source.can_chain, cursor.next)

  if cursor.shadow.uncleared == 0 { translation.leads_to_an_op(code, cursor.model().running.at) }
  translation.has_an_op(code, cursor.next)
}

// The next op is the model's next instruction, and its slots have that instruction's operands.
pub proof fn reads_operands(cursor: Cursor, state: State) {
  require cursor.is_ready(state) and cursor.has_cycles()

  spec model = cursor.model()
  spec op = cursor.code.ops[cursor.next]

  claim model.cycles_left() > 0
    and has_memory(state, model)
    and model.setup.options == state.options
  claim if cursor.shadow.uncleared != 0 {
    op.opcode is :move
      and state.slots[op.b] == 0
      and op.a == cursor.base() + first_of(cursor.shadow.uncleared)
  } else {
    has_operands(op, state.slots, model)
      and op.a == cursor.base() + model.instruction().a
      and cursor.code.details[cursor.next]
        == translation.detail_of(cursor.code.flow(), model.running.at)
  }

  (code, flow, at) = (cursor.code, cursor.code.flow(), model.running.at)
  knows_the_fuel(cursor, state)
  unfold cursor.follows(state)
  unfold is_settled(flow, cursor.shadow)
  translation.has_an_op(code, cursor.next)
  if cursor.shadow.uncleared == 0 {
    translation.has_a_landing(code, at)
    prove code.details[cursor.next] == translation.detail_of(flow, at)
    plain = translation.translate(flow, code.details[cursor.next])
    translates_operands(flow, state.slots, model, plain)
    exchanges_operands(plain, op, state.slots, model)
  } else {
    prove flow.constants.holds(slots.zero_slot, 0)
  }
}

proof fn translates_operands(flow: Flow, held: Slots, model: Model, op: Op) {
  require flow.is_sound()
    and flow.constants.are_in(held)
    and is_loaded(flow, model.running, 0, held)
  require flow.runs(model.running.at) and model.setup.code == flow.code
  require op == translation.translate(flow, translation.detail_of(flow, model.running.at))
  claim has_operands(op, held, model) and op.swap == 0
  claim op.a == base_at(flow, model.running.at) + model.instruction().a

  (routine, instruction) = (model.running, model.instruction())
  prove flow.constants.holds(slots.zero_slot, 0)

  if values.reads(instruction, instruction.b) {
    values.reads_its_origin(flow, routine, held, instruction.b)
  }

  if values.reads(instruction, instruction.c) {
    values.reads_its_origin(flow, routine, held, instruction.c)
  }

  prove op.swap == 0 and op.b ^ op.swap == op.b and op.c ^ op.swap == op.c
}

// Operands that have been exchanged can still be told apart.
proof fn exchanges_operands(plain: Op, op: Op, held: Slots, model: Model) {
  require has_operands(plain, held, model) and plain.swap == 0
  require Op { ..op, kind: :halt } == plain
    or fusion.commutes(plain.opcode) and Op { ..op, kind: :halt } == fusion.exchanged(plain)
  claim has_operands(op, held, model)
}

pub spec fn has_operands(op: Op, held: Slots, model: Model) -> Bool {
  (instruction, left, right) = (model.instruction(), pack(model.left()), pack(model.right()))
  op.opcode == instruction.opcode and match op.opcode.operands {
    :nothing | :a_word | :offset => true
    :a | :a_offset => held[op.b] == pack(model.target())
    :a_b => held[op.b] == left
    :a_b_tag => held[op.b] == left and op.c == instruction.c
    :a_b_c => held[op.b ^ op.swap] == left
      and held[op.c ^ op.swap] == right
      and (held[op.b] == left and held[op.c] == right
        or fusion.commutes(op.opcode) and held[op.b] == right and held[op.c] == left)
      and held[op.stored] == if op.opcode is :set_field { pack(model.target()) } else { 0 }
  }
}

// An unchecked instruction that goes on to the next was paid for with its stretch.
proof fn has_paid_for_one(cursor: Cursor, state: State, later: Cursor) {
  require cursor.follows(state)

  spec model = cursor.model()

  require model.instruction().operation() is none and model.instruction().can_continue()
  require identical(later.code, cursor.code)
    and later.shadow == Shadow { ..cursor.shadow, model: later.model() }
  require later.model().running.at == model.running.at + 1
    and later.model().waiting == model.waiting
  require later.model().account == model.account.spend(1) and later.model().setup == model.setup

  claim state.ledger.agrees(cursor.shadow.counts, cursor.fuel, cursor.unchecked, later.books())
  claim later.slack() == cursor.slack()

  translation.has_a_landing(cursor.code, model.running.at)
  if cursor.is_frameless() {
    prove later.books() == cursor.books()
  } else {
    prove later.books() == cursor.books().spend()
    ledger.after_spending(
      state.ledger,
      cursor.shadow.counts,
      cursor.fuel,
      cursor.unchecked,
      cursor.books(),
    )
  }
}

// No one can tell that the engine leaves out the instructions that needn't run.
pub proof fn settles(cursor: Cursor, state: State) {
  require cursor.follows(state)
  decreases cursor.model().cycles_left()

  spec flow = cursor.code.flow()
  spec after = Cursor { ..cursor, shadow: cursor.shadow.settled(flow) }

  claim after.is_ready(state) and after.continues(cursor) and after.slack() == cursor.slack()
  claim after.shadow.counts == cursor.shadow.counts
    and after.shadow.pending == cursor.shadow.pending
  claim after.base() == cursor.base()

  unfold cursor.shadow.settled(flow)
  knows_the_op(cursor, state)
  if not is_settled(flow, cursor.shadow) {
    later = Cursor { ..cursor, shadow: cursor.shadow.stepped(cursor.shadow.counts) }
    skips_one(cursor, state)
    settles(later, state)
  }
}

proof fn skips_one(cursor: Cursor, state: State) {
  require cursor.follows(state) and not is_settled(cursor.code.flow(), cursor.shadow)

  spec later = Cursor { ..cursor, shadow: cursor.shadow.stepped(cursor.shadow.counts) }

  claim cursor.model().step() is :next(_) and later.follows(state) and later.continues(cursor)
  claim later.slack() == cursor.slack() and later.base() == cursor.base()

  (model, flow) = (cursor.model(), cursor.code.flow())
  answer = unchecked_answer(model.instruction(), model.left(), model.right())
  unfold cursor.follows(state)
  unfold is_settled(flow, cursor.shadow)
  translation.has_a_sound_flow(cursor.code)
  translation.has_a_landing(cursor.code, model.running.at)
  prove model.step() == :next(model.finish(answer)) by { unfold model.step() }
  unfold model.ending()
  values.keeps_what_is_loaded(flow, model.running, state.slots)
  values.loads_a_result(flow, model.running, answer, state.slots)
  has_paid_for_one(cursor, state, later)
  unfold later.follows(state)
}
