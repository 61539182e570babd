// Gives the program and each handler a set of slots for its registers.
import ../core/image { Image, extent }
import ../core/instruction { Instruction }
import ./flow { has_effect }
import ./slots { Base, handler_base, leaf_base, program_base }

// Which registers an instruction uses, and whether a dispatch can land on it.
pub data Place { base: Base, starts_handler: Bool = false }

pub fn places_of(image: Image) -> List<Place> {
  claim never panics
  claim is_layout(image.code, result)
  claim every start in image.handler_starts { start < result.size and result[start].starts_handler }

  var places = List<Place>()
  for number in 0..image.handler_starts.size + 1 {
    invariant places.size
      == if number == 0 { 0 } else { extent(image.handler_starts, image.code.size, number - 1).1 }
    invariant every at in 0..places.size { is_placed(image.code, places, at) }

    (start, end) = (places.size, image.handler_starts.get(number) else image.code.size)
    base = if number == 0 {
      program_base
    } else if is_leaf(image.code[start..end]) {
      leaf_base
    } else {
      handler_base
    }

    places.grow_to(end, Place { base })
    places[start].starts_handler = number > 0
  }

  places
}

fn is_leaf(handler: [Instruction]) -> Bool {
  handler.all(instruction => instruction.opcode is :resume or not has_effect(instruction))
}

pub spec fn is_layout(code: [Instruction], places: [Place]) -> Bool {
  0 < code.size
    and places.size == code.size
    and places[0].base == program_base
    and every at in 0..code.size { is_placed(code, places, at) }
}

// Whether an instruction suits its routine, and can only lead to others that have its registers.
pub spec fn is_placed(code: [Instruction], places: [Place], at: Int) -> Bool {
  require 0 <= at < places.size <= code.size

  (instruction, base, target) = (code[at], places[at].base, at + code[at].immediate)
  (not instruction.can_continue() or at + 1 < places.size and places[at + 1] == Place { base })
    and (not instruction.is_jump() or 0 <= target < places.size and places[target].base == base)
    and instruction.opcode != (if base == program_base { :resume } else { :halt })
    and (base != leaf_base or instruction.opcode is :resume or not has_effect(instruction))
    and (base != program_base or not places[at].starts_handler)
}
