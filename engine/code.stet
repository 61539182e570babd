// Translates a loaded image into the ops that the engine runs.
//
// The engine doesn't count cycles one by one. Wherever it lands, it pays for a whole stretch, up to
// the next instruction that can't continue. A jump that's taken pays the difference between the
// stretch that it lands in and what's left of its own.
import ../core/image { Image }
import ../core/instruction { Instruction, Opcode, Operation, register_count }
import ../core/packed { Packed, with_tag }
import ../core/table { direct_pair, pair_at, pair_count }
import ./cursor { Kind, longest_kind }
import ./flow { Facts, RegisterSet, only }
import ./fusion
import ./slots { Constants, Slot, Slots, handler_base, leaf_base, program_base, zero_slot }

// An op takes eight bytes, so that the host can scale its number in an address.
pub data Op {
  kind: Kind = :halt,  // What the hot loop does here, which may cover the next few ops too.
  opcode: Opcode,
  a: Slot = 0,  // The destination. Even if it's unused, it's one of the routine's registers.
  b: Slot = 0,  // The first operand, which for a jump, say, is the instruction's a.
  c: Slot = 0,  // The second operand, or for retag the tag.
  stored: Slot = zero_slot,  // A field store's value.
  swap: u8 = 0,  // If b and c have been exchanged, their exclusive or.
}

pub fn Op.is_in_program(self) -> Bool { @a < leaf_base }
pub fn Op.is_in_leaf(self) -> Bool { leaf_base <= @a < handler_base }

// Some cycles, and how many of those aren't a checked instruction's own.
pub data Charge { cycles: Int = 0, unchecked: Int = 0 }

// The op that a jump or a dispatch leads to, and what it pays to go there.
pub data Link { to: Size = 0, charge: Charge = Charge {} }

// What's seldom needed of an op.
pub data Site {
  at: Size,               // Its instruction in the image.
  kept: RegisterSet = 0,  // The registers that it leaves alone, and that are read later.
  literal: Packed = 0,    // A constant's value.
}

// Where a pair's failed checks go.
pub data Route {
  link: Link,

  // A leaf is a handler that runs straight through with no checks, so its cost is known.
  is_leaf: Bool,

  // The pair's operation, if the pair can also finish directly.
  direct_as: Operation?,
}

pub data Code {
  ops: List<Op>,
  links: List<Link>,
  sites: List<Site>,
  slots: Slots,

  // For each of the image's instructions, the link that starts running there.
  entries: List<Link>,

  // For each pair, the number of its route, or else one that's out of range.
  route_of: [u16; pair_count],
  routes: List<Route>,
} where links.size == ops.size and sites.size == ops.size

pub fn Code.new(image: Image) -> Code {
  var builder = Builder {}
  for end in image.handler_starts + [image.code.size] {
    builder.add_routine(image.code[builder.entries.size..end])
  }

  fusion.choose_kinds(edit builder.ops, builder.links, builder.sites)

  // These never run. With them, one check of bounds covers all the ops of a kind.
  for _ in 1..longest_kind {
    builder.add(Op { opcode: :halt }, Site { at: 0 })
    builder.links.push(Link {})
  }

  Builder { ops, links, sites, entries, constants } = take builder
  var route_of = [u16.max_value(); pair_count], numbers = Map<Route, u16>()
  for index, edit number in route_of {
    pair = pair_at(index)
    link = entries[image.table.select(pair) else continue]
    route = Route {
      link,
      is_leaf: ops[link.to].is_in_leaf(),
      direct_as: if pair == direct_pair(pair.operation) { pair.operation } else { none },
    }

    number = numbers.get_or_insert(route, u16(numbers.size))
  }

  Code { ops, links, sites, slots: constants.slots(), entries, route_of, routes: numbers.keys() }
}

// What's left of an op's stretch, after the op itself.
pub fn Code.charge_after(self, op: Size) -> Charge { @entries[@sites[op].at + 1].charge }

type Builder {
  ops: List<Op> = [],
  links: List<Link> = [],
  sites: List<Site> = [],
  entries: List<Link> = [],
  constants: Constants = Constants.new(),
}

fn Builder.add_routine(edit self, routine: [Instruction]) {
  (start, first_op) = (@entries.size, @ops.size)
  base = if start == 0 { program_base } else if is_leaf(routine) { leaf_base } else { handler_base }
  inputs = if start == 0 { register_count } else { 3 }
  (facts, read_first) = flow.analyze(routine, base, inputs, edit @constants)

  // A dispatch only writes r0 to r2, so a handler clears any others that need it.
  for register in inputs..register_count {
    if read_first & only(u8(register)) == 0 { continue }
    @add(Op { opcode: :move, a: base + u8(register), b: zero_slot }, Site { at: start })
  }

  for index, charge in stretches(routine) {
    @entries.push(Link { to: @ops.size, charge })
    known = facts[index] else continue
    instruction = routine[index]
    site = Site {
      at: start + index,
      kept: known.live_after & ~flow.registers_written(instruction),
      literal: with_tag(instruction.b, instruction.immediate),
    }

    @add(translate(instruction, base, known), site)
  }

  for site in @sites[first_op..] {
    @links.push(link_from(site.at, routine[site.at - start], @entries))
  }

  // A dispatch starts with the clearing, which a jump to the first instruction had to skip.
  @entries[start].to = first_op
}

fn Builder.add(edit self, op: Op, site: Site) {
  @ops.push(op)
  @sites.push(site)
}

fn is_leaf(handler: [Instruction]) -> Bool {
  handler.all(instruction => instruction.opcode is :resume or not flow.has_effect(instruction))
}

// Returns what it costs to run from each instruction to the end of its stretch.
fn stretches(routine: [Instruction]) -> List<Charge> {
  var charges = List.filled(routine.size, Charge {})
  for at, instruction in reverse routine {
    if instruction.can_continue() { charges[at] = charges[at + 1] }
    charges[at].cycles += 1
    charges[at].unchecked += Int(instruction.operation() is none)
  }

  charges
}

fn translate(instruction: Instruction, base: Slot, facts: Facts) -> Op {
  Instruction { opcode, a, b, c, .. } = instruction
  Op {
    opcode,
    a: base + a,
    b: facts.origins[if opcode.operands is :a | :a_offset { a } else { b }],
    c: if opcode is :retag { c } else { facts.origins[c] },
    stored: if opcode is :set_field { facts.origins[a] } else { zero_slot },
  }
}

fn link_from(at: Size, instruction: Instruction, entries: [Link]) -> Link {
  if not instruction.is_jump() { return Link {} }

  var link = entries[at + instruction.immediate]
  if instruction.can_continue() {
    link.charge.cycles -= entries[at + 1].charge.cycles
    link.charge.unchecked -= entries[at + 1].charge.unchecked
  }

  link
}
