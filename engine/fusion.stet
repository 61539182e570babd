// Chooses each op's kind. A kind can run several ops in one turn of the hot loop, and can take an
// operand straight from the latest result. The ops that it covers stay in place with kinds of their
// own, so a jump or a handler's return can land among them.
import ../core/instruction { Opcode, register_count }
import ./code { Link, Op, OpDetail }
import ./cursor { Kind, Step }
import ./flow { may_write, only }

const steps_by_opcode: List<List<Step>> =
  Opcode.all.map(opcode => Step.all.filter(step => step.opcode == opcode))

type KindsBySteps = Map<(Step, Step?), Kind>
  where every steps, kind in it { steps == (kind.first, kind.second) }

const kinds: KindsBySteps = Map.of(Kind.all, kind => ((kind.first, kind.second), kind))

// Roughly how many of the host's instructions these take.
const turn_cost = 8
const step_cost = 5
const load_cost = 3

// More than any op costs, even with a turn to itself. So the search for the cheapest kind can start
// from this much an op, which any real kind beats, and no total can overflow.
const op_cost_ceiling = 2 * (turn_cost + step_cost + load_cost)

fn cost_of(step: Step) -> u8 {
  step_cost + if step.is_chained { 0 } else { load_cost }
}

// How many ops a step covers.
pub fn size_of(step: Step) -> Size {
  if step.form is :single | :leaf_end { 1 } else { 2 }
}

// Working backward, this gives each op the kind that makes the rest of the code cheapest.
pub fn choose_kinds(edit ops: [Op], details: [OpDetail], can_chain: [Bool]) {
  proved require details.size == ops.size and can_chain.size == ops.size
  claim never panics
  claim every at, op in ops { op == Op { ..(old ops)[at], kind: op.kind } }
  claim every at, op in ops { fits(op.kind, ops, details, can_chain, at) }

  var cost_from = List.filled(ops.size + 1, 0)
  for at in reverse 0..ops.size {
    invariant every other, op in ops { op == Op { ..(old ops)[other], kind: op.kind } }
    invariant every done in at..ops.size { fits(ops[done].kind, old ops, details, can_chain, done) }

    (ops[at].kind, cost_from[at]) = cheapest_kind(ops, details, can_chain, at, cost_from)
  }
}

// Returns the best kind for one op, and what the code then costs from there on.
fn cheapest_kind(
  ops: [Op],
  details: [OpDetail],
  can_chain: [Bool],
  at: Size,
  cost_from: [Int],
) -> (Kind, Int) {
  proved require at < ops.size and details.size == ops.size and can_chain.size == ops.size
  proved require cost_from.size == ops.size + 1
  proved require every other, cost in cost_from {
    0 <= cost <= op_cost_ceiling * (ops.size - other)
  }

  claim never panics
  claim fits(result.0, ops, details, can_chain, at)
    and 0 <= result.1 <= op_cost_ceiling * (ops.size - at)

  var best = plain_kind(ops[at]), least = op_cost_ceiling * (ops.size - at)
  for first in reverse steps_for(ops[at].opcode) {
    invariant fits(best, ops, details, can_chain, at)
      and 0 <= least <= op_cost_ceiling * (ops.size - at)

    if not can_run(first, ops, details, can_chain, at) { continue }
    (middle, cost) = (at + size_of(first), turn_cost + Int(cost_of(first)))
    if cost + cost_from[middle] < least and kind_of(first, none) is some(kind) {
      (best, least) = (kind, cost + cost_from[middle])
    }

    for second in reverse steps_for((ops.get(middle) else continue).opcode) {
      if not can_run(second, ops, details, can_chain, middle) { continue }
      total = cost + cost_of(second) + cost_from[middle + size_of(second)]
      if total < least and kind_of(first, second) is some(kind) { (best, least) = (kind, total) }
    }
  }

  (best, least)
}

fn steps_for(opcode: Opcode) -> [Step] { steps_by_opcode[Int(opcode)] }

fn kind_of(first: Step, second: Step?) -> Kind? {
  claim never panics
  claim if result is some(kind) { kind.first == first and kind.second == second }

  kinds.get((first, second))
}

// The kind that runs just this op.
fn plain_kind(op: Op) -> Kind {
  claim never panics
  claim result.first.opcode == op.opcode and not result.first.is_chained and result.second is none
  claim result.first.form
    == if op.opcode is :resume and op.is_in_leaf() { :leaf_end } else { :single }

  if op.opcode is :resume and op.is_in_leaf() { :end_leaf } else { Kind.all[Int(op.opcode)] }
}

pub spec fn fits(kind: Kind, ops: [Op], details: [OpDetail], can_chain: [Bool], at: Size) -> Bool {
  require at < ops.size <= 1 << 48, details.size == ops.size, can_chain.size == ops.size

  can_run(kind.first, ops, details, can_chain, at)
    and if kind.second is some(second) {
      can_run(second, ops, details, can_chain, at + size_of(kind.first))
    } else {
      true
    }
}

// Whether a step does what the ops from here on would do.
pub fn can_run(step: Step, ops: [Op], details: [OpDetail], can_chain: [Bool], at: Size) -> Bool {
  require details.size == ops.size, can_chain.size == ops.size

  if size_of(step) > ops.size - at { return false }
  op = ops[at]
  if op.opcode != step.opcode or step.is_chained and not can_chain[at] { return false }
  match step.form {
    :single => not (op.opcode is :resume and op.is_in_leaf())
    :leaf_end => op.is_in_leaf()
    :twice => ops[at + 1].opcode == op.opcode and ops[at + 1].b == op.b and op.a != op.b
    :before_jump_if =>
      ops[at + 1].opcode is :jump_if and alone_reads(ops[at + 1], details[at + 1], op)
    :before_jump_unless =>
      ops[at + 1].opcode is :jump_unless and alone_reads(ops[at + 1], details[at + 1], op)
  }
}

// Whether a jump tests a comparison's result, which nothing reads afterward.
pub fn alone_reads(jump: Op, detail: OpDetail, comparison: Op) -> Bool {
  jump.b == comparison.a and detail.kept & only(comparison.a % register_count) == 0
}

// Returns whether each op's first operand is always the latest result. Operands are exchanged where
// that makes it so.
pub fn find_chains(edit ops: [Op], links: [Link]) -> List<Bool> {
  proved require every link in links { link.to < ops.size }
  claim never panics
  claim result.size == ops.size and every link in links { not result[link.to] }
  claim every at, op in ops {
    op == (old ops)[at] or commutes(op.opcode) and op == exchanged((old ops)[at])
  }

  claim every at, is_chained in result { not is_chained or reads_latest(ops, at) }

  var is_target = List.filled(ops.size, false), can_chain = List.filled(ops.size, false)
  for link in links { is_target[link.to] = true }
  for at in 1..ops.size {
    if is_target[at] or not may_write(ops[at - 1].opcode) { continue }
    latest = ops[at - 1].a
    edit op = ops[at]
    if op.c == latest and commutes(op.opcode) { op = exchanged(op) }
    can_chain[at] = op.b == latest
  }

  can_chain
}

pub spec fn reads_latest(ops: [Op], at: Int) -> Bool {
  0 < at < ops.size and may_write(ops[at - 1].opcode) and ops[at].b == ops[at - 1].a
}

pub fn exchanged(op: Op) -> Op { Op { ..op, b: op.c, c: op.b, swap: op.b ^ op.c } }

pub fn commutes(opcode: Opcode) -> Bool {
  opcode is :add | :multiply | :equal | :raw_add | :raw_multiply | :raw_multiply_high
    or opcode is :raw_and | :raw_or | :raw_xor | :raw_equal
}
