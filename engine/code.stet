// Translates a loaded image into the ops that the engine runs.
//
// The engine doesn't count cycles one by one. Wherever it lands, it pays for a whole stretch, up to
// the next instruction that can't continue. A jump that's taken pays the difference between the
// stretch that it lands in and what's left of its own.
import ../core/image { Image }
import ../core/instruction { Instruction, Opcode, Operation }
import ../core/packed { Packed, with_tag }
import ../core/table { HandlerTable, direct_pair, pair_at, pair_count }
import ./cursor { Kind, longest_kind }
import ./flow { Flow, RegisterSet, analyze, handler_inputs, only }
import ./fusion
import ./layout
import ./slots { Slot, Slots, handler_base, leaf_base, zero_slot }

// An op takes eight bytes, so that the host can scale its number in an address.
pub data Op {
  kind: Kind = :halt,  // What the hot loop does here, which may cover the next few ops too.
  opcode: Opcode,
  a: Slot = 0,  // The destination. Even if it's unused, it's one of the routine's registers.
  b: Slot = 0,  // The first operand, which for a jump, say, is the instruction's a.
  c: Slot = 0,  // The second operand, or for retag the tag.
  stored: Slot = zero_slot,  // A field store's value.
  swap: u8 = 0,  // If b and c have been exchanged, their exclusive or.
}

pub fn Op.is_in_program(self) -> Bool { @a < leaf_base }
pub fn Op.is_in_leaf(self) -> Bool { leaf_base <= @a < handler_base }

// Some cycles, and how many of those aren't a checked instruction's own.
pub data Charge { cycles: Int = 0, unchecked: Int = 0 }

// The op that a jump or a dispatch leads to, and what it pays to go there.
pub data Link { to: Size = 0, charge: Charge = Charge {} }

// What's seldom needed of an op.
pub data Site {
  at: Size,               // Its instruction in the image.
  kept: RegisterSet = 0,  // The registers that it leaves alone, and that are read later.
  literal: Packed = 0,    // A constant's value.

  // If the op clears one of a handler's registers, that one and those that are cleared after it.
  uncleared: RegisterSet = 0,
}

// Where a pair's failed checks go.
pub data Route {
  link: Link,

  // A leaf is a handler that runs straight through with no checks, so its cost is known.
  is_leaf: Bool,

  // The pair's operation, if the pair can also finish directly.
  direct_as: Operation?,
}

pub data Code {
  ops: List<Op>,
  links: List<Link>,
  sites: List<Site>,
  slots: Slots,

  // For each of the image's instructions, the link that starts running there.
  entries: List<Link>,

  // For each pair, the number of its route, or else one that's out of range.
  route_of: [u16; pair_count],
  routes: List<Route>,
} where links.size == ops.size and sites.size == ops.size

pub const padding = longest_kind - 1

pub fn Code.new(image: Image) -> Code {
  flow = analyze(image.code, layout.places_of(image))
  var planned = plan(flow)
  var ops = planned.sites.map(site => translate(flow, site))
  var links = planned.sites.map(site => link_from(site, flow.code[site.at], planned.entries))
  (route_of, routes) = find_routes(image.table, flow, planned.entries, planned.first_ops)

  // These never run. With them, one check of bounds covers all the ops of a kind.
  ops.grow_by(padding, Op { opcode: :halt })
  links.grow_by(padding, Link {})
  planned.sites.grow_by(padding, Site { at: 0 })

  Plan { sites, entries, .. } = take planned
  can_chain = fusion.find_chains(edit ops, links + routes.map(route => route.link))
  fusion.choose_kinds(edit ops, sites, can_chain)
  Code { ops, links, sites, slots: flow.constants.slots(), entries, route_of, routes }
}

// What's left of an op's stretch, after the op itself.
pub fn Code.charge_after(self, op: Size) -> Charge { @entries[@sites[op].at + 1].charge }

// Which ops there are. A dispatch starts at a first op, and so with the clearing, which a jump to
// the same instruction has to skip.
type Plan { sites: List<Site>, entries: List<Link>, first_ops: List<Size> }

fn plan(flow: Flow) -> Plan {
  proved require flow.has_shape()

  var sites = List<Site>(), entries = List<Link>(), first_ops = List<Size>()
  for at, charge in stretches(flow.code) {
    first_ops.push(sites.size)
    add_clearing(edit sites, at, uncleared_at(flow, at))
    entries.push(Link { to: sites.size, charge })
    if flow.runs(at) { sites.push(site_of(flow, at)) }
  }

  Plan { sites, entries, first_ops }
}

// A dispatch only writes r0 to r2, so a handler clears any others that need it.
fn uncleared_at(flow: Flow, at: Size) -> RegisterSet {
  if flow.places[at].starts_handler { flow.live[at] & ~(only(handler_inputs) - 1) } else { 0 }
}

fn add_clearing(edit sites: List<Site>, at: Size, registers: RegisterSet) {
  var uncleared = registers
  while uncleared != 0 {
    sites.push(Site { at, uncleared })
    uncleared &= uncleared - 1
  }
}

fn site_of(flow: Flow, at: Size) -> Site {
  proved require flow.has_shape() and at < flow.code.size

  Site { at, kept: flow.kept(at), literal: with_tag(flow.code[at].b, flow.code[at].immediate) }
}

// Returns what it costs to run from each instruction to the end of its stretch.
fn stretches(code: [Instruction]) -> List<Charge> {
  var charges = List.filled(code.size, Charge {})
  for at, instruction in reverse code {
    if instruction.can_continue() { charges[at] = charges[at + 1] }
    charges[at].cycles += 1
    charges[at].unchecked += Int(instruction.operation() is none)
  }

  charges
}

fn translate(flow: Flow, site: Site) -> Op {
  base = flow.places[site.at].base
  if site.uncleared != 0 {
    return Op { opcode: :move, a: base + u8(site.uncleared.trailing_zeros()), b: zero_slot }
  }

  origins = flow.origins[site.at] else panic("an instruction that runs can be reached")
  Instruction { opcode, a, b, c, .. } = flow.code[site.at]
  Op {
    opcode,
    a: base + a,
    b: origins[if opcode.operands is :a | :a_offset { a } else { b }],
    c: if opcode is :retag { c } else { origins[c] },
    stored: if opcode is :set_field { origins[a] } else { zero_slot },
  }
}

fn link_from(site: Site, instruction: Instruction, entries: [Link]) -> Link {
  if site.uncleared != 0 or not instruction.is_jump() { return Link {} }

  var link = entries[site.at + instruction.immediate]
  if instruction.can_continue() {
    link.charge.cycles -= entries[site.at + 1].charge.cycles
    link.charge.unchecked -= entries[site.at + 1].charge.unchecked
  }

  link
}

fn find_routes(
  table: HandlerTable,
  flow: Flow,
  entries: [Link],
  first_ops: [Size],
) -> ([u16; pair_count], List<Route>) {
  var route_of = [u16.max_value(); pair_count], numbers = Map<Route, u16>()
  for index in 0..pair_count {
    pair = pair_at(index)
    start = table.select(pair) else continue
    route = Route {
      link: Link { to: first_ops[start], charge: entries[start].charge },
      is_leaf: flow.places[start].base == leaf_base,
      direct_as: if pair == direct_pair(pair.operation) { pair.operation } else { none },
    }

    route_of[index] = numbers.get_or_insert(route, u16(numbers.size))
  }

  (route_of, numbers.keys())
}
