// Chooses each op's kind. A kind can run several ops in one turn of the hot loop, and can take an
// operand straight from the latest result. The ops that it covers stay in place with kinds of their
// own, so a jump or a handler's return can land among them.
import ../core/instruction { Opcode, register_count }
import ./code { Link, Op, Site }
import ./cursor { Kind }
import ./flow { may_write, only }

// These go by the names that make_kinds.py gives. A single step is a kind too.
const by_opcode: List<Kind> = Opcode.all.map(opcode => named(opcode.name))
const chained_forms: List<Kind?> = Kind.all.map(kind => Kind.from_name("chained_{kind.name}"))
const extensions: Map<(Kind, Kind), Kind> = find_extensions()

fn named(name: Str) -> Kind {
  Kind.from_name(name) else panic("make_kinds.py lacks {name}")
}

// Maps a kind and one more step to the kind that does both.
fn find_extensions() -> Map<(Kind, Kind), Kind> {
  var found = Map<(Kind, Kind), Kind>()
  for kind in Kind.all {
    var steps = kind.name.split_text("_then_").list()
    if steps.pop() is some(last) and not steps.is_empty() {
      found[(named(steps.join("_then_")), named(last))] = kind
    }
  }

  found
}

// Roughly how many of the host's instructions these take.
const turn_cost = 8
const step_cost = 5
const load_cost = 3

// One step or several, and how many ops that covers.
type Series { kind: Kind, size: Size, cost: Int = step_cost + load_cost }

// Working backward, this gives each op the kind that makes the rest of the code cheapest.
pub fn choose_kinds(edit ops: [Op], links: [Link], sites: [Site]) {
  can_chain = find_chains(edit ops, links)
  steps = List.filled_by(ops.size, at => first_steps(ops[at..], sites[at..], can_chain[at]))

  var cost_from = List.filled(ops.size, Int.max_value()) + [0]
  var pending = List<Series>()
  for at in reverse 0..ops.size {
    pending.extend(steps[at])
    while pending.pop() is some(series) {
      end = at + series.size
      cost = turn_cost + series.cost + cost_from[end]
      if cost < cost_from[at] { (ops[at].kind, cost_from[at]) = (series.kind, cost) }
      if end < ops.size {
        pending.append(steps[end].filter_map(step => series.then(step)))
      }
    }
  }
}

fn Series.then(self, step: Series) -> Series? {
  kind = try extensions.get((@kind, step.kind))
  Series { kind, size: @size + step.size, cost: @cost + step.cost }
}

// Returns whether each op's first operand is always the latest result. Operands are exchanged where
// that makes it so.
fn find_chains(edit ops: [Op], links: [Link]) -> List<Bool> {
  var is_target = List.filled(ops.size, false), can_chain = List.filled(ops.size, false)
  for link in links { is_target[link.to] = true }
  for at in 1..ops.size {
    if is_target[at] or not may_write(ops[at - 1].opcode) { continue }
    latest = ops[at - 1].a
    edit op = ops[at]
    if op.c == latest and commutes(op.opcode) { (op.b, op.c, op.swap) = (op.c, op.b, op.b ^ op.c) }
    can_chain[at] = op.b == latest
  }

  can_chain
}

fn commutes(opcode: Opcode) -> Bool {
  opcode is :add | :multiply | :equal | :raw_add | :raw_multiply | :raw_multiply_high
    or opcode is :raw_and | :raw_or | :raw_xor | :raw_equal
}

// The steps that these ops could start with.
fn first_steps(ops: [Op], sites: [Site], can_chain: Bool) -> List<Series> {
  opcode = ops[0].opcode
  single = if opcode is :resume and ops[0].is_in_leaf() {
    Kind.end_leaf
  } else {
    by_opcode[Int(opcode)]
  }

  var steps: List<Series> = [Series { kind: single, size: 1 }]
  if is_comparing_jump(ops, sites) {
    steps.push(Series { kind: named("{ops[1].opcode.name}_{opcode.name}"), size: 2 })
  }

  if is_on_one_record(ops) {
    steps.push(Series { kind: named("{opcode.name}_twice"), size: 2 })
  }

  if can_chain { steps += steps.filter_map(step => step.chained()) }
  steps
}

fn Series.chained(self) -> Series? {
  Series { kind: try chained_forms[Int(@kind)], size: @size, cost: @cost - load_cost }
}

// Whether the ops start with two reads of one record, or two writes.
fn is_on_one_record(ops: [Op]) -> Bool {
  [first, second, ..] = ops else return false
  first.opcode is :get_field | :set_field
    and second.opcode == first.opcode
    and second.b == first.b
    and first.a != first.b
}

// Whether the ops start with a comparison that only a jump reads.
fn is_comparing_jump(ops: [Op], sites: [Site]) -> Bool {
  [comparison, jump, ..] = ops else return false
  comparison.opcode is :less | :equal
    and jump.opcode is :jump_if | :jump_unless
    and jump.b == comparison.a
    and sites[1].kept & only(comparison.a % register_count) == 0
}
