// Translates a loaded image into the ops that the engine runs.
//
// The engine doesn't count cycles one by one. Wherever it lands, it pays for a whole stretch, up to
// the next instruction that can't continue. A jump that's taken pays the difference between the
// stretch that it lands in and what's left of its own.

part proofs/validity

import ../core/image { Image }
import ../core/instruction { Instruction, Opcode, Operation }
import ../core/machine { Options }
import ../core/model { Setup }
import ../core/packed { Packed, with_tag }
import ../core/table { HandlerTable, Pair, direct_pair, index_of, pair_at, pair_count }
import ./cursor { Kind, longest_kind }
import ./flow { Flow, RegisterSet, analyze, first_of, handler_inputs, only, without_first }
import ./fusion
import ./layout { Place, is_placed }
import ./slots { Slot, Slots, handler_base, leaf_base, zero_slot }

// An op takes eight bytes, so that the host can scale its number in an address.
pub data Op {
  kind: Kind = :halt,  // What the hot loop does here, which may cover the next few ops too.
  opcode: Opcode,
  a: Slot = 0,  // The destination. Even if it's unused, it's one of the routine's registers.
  b: Slot = 0,  // The first operand, which for a jump, say, is the instruction's a.
  c: Slot = 0,  // The second operand, or for retag the tag.
  stored: Slot = zero_slot,  // A field store's value.
  swap: u8 = 0,  // If b and c have been exchanged, their exclusive or.
}

pub fn Op.is_in_program(self) -> Bool { @a < leaf_base }
pub fn Op.is_in_leaf(self) -> Bool { leaf_base <= @a < handler_base }

// Some cycles, and how many of those aren't a checked instruction's own.
pub data Charge { cycles: Int = 0, unchecked: Int = 0 }

// The op that a jump or a dispatch leads to, and what it pays to go there.
pub data Link { to: Size = 0, charge: Charge = Charge {} }

// What's seldom needed of an op.
pub data OpDetail {
  at: Size,               // Its instruction in the image.
  kept: RegisterSet = 0,  // The registers that it leaves alone, and that are read later.
  literal: Packed = 0,    // A constant's value.

  // If the op clears one of a handler's registers, that one and those that are cleared after it.
  uncleared: RegisterSet = 0,
}

// Where a pair's failed checks go.
pub data Route {
  link: Link,

  // A leaf is a handler that runs straight through with no checks, so its cost is known.
  is_leaf: Bool,

  // The pair's operation, if the pair can also finish directly.
  direct_as: Operation?,
}

pub spec data Source { flow: Flow, table: HandlerTable, can_chain: List<Bool> }

pub data Code {
  ops: List<Op>,
  links: List<Link>,
  details: List<OpDetail>,
  slots: Slots,

  // For each of the image's instructions, the link that starts running there.
  landings: List<Link>,

  // For each pair, the number of its route, or else one that's out of range.
  route_of: [u16; pair_count],
  routes: List<Route>,

  // What it was made from, and what was found on the way.
  source: ProofOnly<Source>,
} where links.size == ops.size and details.size == ops.size

pub const padding = longest_kind - 1

pub fn Code.new(image: Image) -> Code {
  claim never panics
  claim terminates
  claim result.is_valid()
    and result.flow().code == image.code
    and result.source.table == image.table

  flow = analyze(image.code, layout.places_of(image))
  var planned = plan(flow)
  var ops = planned.details.map(detail => translate(flow, detail))
  var links =
    planned.details.map(detail => link_from(detail, flow.code[detail.at], planned.landings))
  (route_of, routes) = find_routes(image.table, flow, planned)

  // These never run. With them, one check of bounds covers all the ops of a kind.
  ops.grow_by(padding, Op { opcode: :halt })
  links.grow_by(padding, Link {})
  planned.details.grow_by(padding, OpDetail { at: 0 })

  Plan { details, landings, .. } = take planned
  can_chain = fusion.find_chains(edit ops, links + routes.map(route => route.link))
  fusion.choose_kinds(edit ops, details, can_chain)
  source: ProofOnly<Source> = proof_only(Source { flow, table: image.table, can_chain })
  code = Code {
    ops,
    links,
    details,
    slots: flow.constants.slots(),
    landings,
    route_of,
    routes,
    source,
  }

  prove every at in 0..flow.code.size {
    is_landing(flow, code.details, code.size(), code.landings, at)
  }

  prove every op in 0..code.size() {
    is_detail(flow, code.details, code.size(), code.landings, op)
  }

  prove every op in 0..code.size() { code.is_op(op) }
  prove every pair: Pair { code.is_route(pair) }
  code
}

// What's left of an op's stretch, after the op itself.
pub fn Code.charge_after(self, op: Size) -> Charge { @landings[@details[op].at + 1].charge }

// Which ops there are. A dispatch starts at a first op, and so with the clearing, which a jump to
// the same instruction has to skip.
type Plan { details: List<OpDetail>, landings: List<Link>, first_ops: List<Size> }

fn plan(flow: Flow) -> Plan {
  proved require flow.has_shape()

  claim never panics
  claim result.landings.size == flow.code.size and result.first_ops.size == flow.code.size
  claim result.landings[0].to == 0
  claim every at in 0..flow.code.size {
    is_landing(flow, result.details, result.details.size, result.landings, at)
  }

  claim every op in 0..result.details.size {
    is_detail(flow, result.details, result.details.size, result.landings, op)
  }

  claim every at, op in result.first_ops {
    arrives(result.details, result.details.size, result.landings, op, uncleared_at(flow, at), at)
  }

  charges = stretches(flow.code)
  var details = List<OpDetail>(), landings = List<Link>(), first_ops = List<Size>()
  for at, charge in charges {
    invariant landings.size == at and first_ops.size == at
    invariant if at == 0 {
      details.is_empty()
    } else {
      landings[0].to == 0 and details.size == landings[at - 1].to + Int(flow.runs(at - 1))
    }

    invariant every done, landing in landings {
      to = landing.to
      to <= details.size
        and landing.charge == charges[done]
        and (not flow.runs(done) or to < details.size and details[to] == detail_of(flow, done))
        and (done == at - 1
          or not flow.code[done].can_continue()
          or landings[done + 1].to == to + Int(flow.runs(done)))
    }

    first_ops.push(details.size)
    add_clearing(edit details, at, uncleared_at(flow, at))
    landings.push(Link { to: details.size, charge })
    if flow.runs(at) { details.push(detail_of(flow, at)) }
  }

  Plan { details, landings, first_ops }
}

// A dispatch only writes r0 to r2, so a handler clears any others that need it.
pub fn uncleared_at(flow: Flow, at: Size) -> RegisterSet {
  proved require flow.has_shape() and at < flow.code.size

  if flow.places[at].starts_handler { flow.live[at] & ~(only(handler_inputs) - 1) } else { 0 }
}

fn add_clearing(edit details: List<OpDetail>, at: Size, registers: RegisterSet) {
  spec first = old details.size

  claim details.size >= first and details[..first] == old details
  claim registers == if first < details.size { details[first].uncleared } else { 0 }
  claim every op in first..details.size { is_clearing(details, op, at, 0) }

  var uncleared = registers
  while uncleared != 0 {
    invariant registers == if first < details.size { details[first].uncleared } else { uncleared }
    invariant every op in first..details.size { is_clearing(details, op, at, uncleared) }
    decreases uncleared

    details.push(OpDetail { at, uncleared })
    uncleared = without_first(uncleared)
  }
}

spec fn is_clearing(details: [OpDetail], op: Int, at: Size, last: RegisterSet) -> Bool {
  require 0 <= op < details.size

  rest = if op + 1 < details.size { details[op + 1].uncleared } else { last }
  details[op].at == at
    and details[op].uncleared != 0
    and without_first(details[op].uncleared) == rest
}

pub fn detail_of(flow: Flow, at: Size) -> OpDetail {
  proved require flow.has_shape() and at < flow.code.size

  OpDetail { at, kept: flow.kept(at), literal: with_tag(flow.code[at].b, flow.code[at].immediate) }
}

// Returns what it costs to run from each instruction to the end of its stretch.
fn stretches(code: [Instruction]) -> List<Charge> {
  proved require code.size > 0 and not code[code.size - 1].can_continue()
  claim never panics
  claim result.size == code.size and every at in 0..code.size { is_stretch(result, code, at) }

  var charges = List.filled(code.size, Charge {})
  for at, instruction in reverse code {
    invariant charges.size == code.size and every later in 0..at { charges[later] == Charge {} }

    if instruction.can_continue() { charges[at] = charges[at + 1] }
    charges[at].cycles += 1
    charges[at].unchecked += Int(instruction.operation() is none)
  }

  charges
}

spec fn is_stretch(charges: [Charge], code: [Instruction], at: Int) -> Bool {
  require 0 <= at < code.size, charges.size == code.size

  rest = if code[at].can_continue() and charges.get(at + 1) is some(next) {
    next
  } else {
    Charge {}
  }

  is_charge(charges[at], code, at, rest)
}

pub fn translate(flow: Flow, detail: OpDetail) -> Op {
  proved require flow.has_shape() and detail.at < flow.code.size
  proved require detail.uncleared != 0 or flow.runs(detail.at)
  claim never panics

  base = flow.places[detail.at].base
  if detail.uncleared != 0 {
    return Op { opcode: :move, a: base + first_of(detail.uncleared), b: zero_slot }
  }

  origins = flow.origins[detail.at] else panic("an instruction that runs can be reached")
  Instruction { opcode, a, b, c, .. } = flow.code[detail.at]
  Op {
    opcode,
    a: base + a,
    b: origins[if opcode.operands is :a | :a_offset { a } else { b }],
    c: if opcode is :retag { c } else { origins[c] },
    stored: if opcode is :set_field { origins[a] } else { zero_slot },
  }
}

fn link_from(detail: OpDetail, instruction: Instruction, landings: [Link]) -> Link {
  if detail.uncleared != 0 or not instruction.is_jump() { return Link {} }

  var link = landings[detail.at + instruction.immediate]
  if instruction.can_continue() {
    link.charge.cycles -= landings[detail.at + 1].charge.cycles
    link.charge.unchecked -= landings[detail.at + 1].charge.unchecked
  }

  link
}

// Returns the number of each pair's route, and the routes.
fn find_routes(table: HandlerTable, flow: Flow, planned: Plan) -> ([u16; pair_count], List<Route>) {
  proved require planned.landings.size == flow.places.size
    and planned.first_ops.size == flow.places.size
  proved require every pair: Pair {
    if table.select(pair) is some(start) { start < flow.places.size }
  }

  claim never panics
  claim every index in 0..pair_count {
    result.1.get(result.0[index]) == route_for(pair_at(index), table, flow, planned)
  }

  claim every route in result.1 { planned.first_ops.has(route.link.to) }

  var route_of = [u16.max_value(); pair_count], numbers = Map<Route, u16>()
  for index in 0..pair_count {
    invariant numbers.size <= index
      and every later in index..pair_count { route_of[later] == u16.max_value() }
    invariant every number, entry in numbers.entry_list() {
      entry.value == number and planned.first_ops.has(entry.key.link.to)
    }

    invariant every done in 0..index {
      if route_for(pair_at(done), table, flow, planned) is some(route) {
        numbers.get(route) == route_of[done]
      } else {
        route_of[done] == u16.max_value()
      }
    }

    route = route_for(pair_at(index), table, flow, planned) else continue
    route_of[index] = numbers.get_or_insert(route, u16(numbers.size))
  }

  (route_of, numbers.keys())
}

fn route_for(pair: Pair, table: HandlerTable, flow: Flow, planned: Plan) -> Route? {
  proved require planned.landings.size == flow.places.size
    and planned.first_ops.size == flow.places.size
  proved require if table.select(pair) is some(start) { start < flow.places.size }
  claim never panics

  start = try table.select(pair)
  route_to(planned.first_ops[start], planned.landings[start].charge, flow.places[start], pair)
}

pub fn route_to(to: Size, charge: Charge, place: Place, pair: Pair) -> Route {
  Route { link: Link { to, charge }, is_leaf: place.base == leaf_base, direct_as: direct_as(pair) }
}

pub fn direct_as(pair: Pair) -> Operation? {
  if pair == direct_pair(pair.operation) { pair.operation } else { none }
}
