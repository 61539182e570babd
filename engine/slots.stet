// The engine keeps every operand in one array of slots: three sets of registers, and then the
// code's constants. So no step needs a second form for a constant operand.
import ../core/instruction { register_count }
import ../core/packed { Packed }

pub const slot_count = 256

pub type Slot = u8
pub type Slots = [Packed; slot_count]

// The slots of the program's r0, of a leaf's, and of any other handler's.
pub const program_base: Slot = 0
pub const leaf_base: Slot = register_count
pub const handler_base: Slot = 2 * register_count

// The first constant is the small integer 0.
pub const zero_slot: Slot = 3 * register_count

pub type Constants { slot_of: Map<Packed, Slot> }

pub fn Constants.new() -> Constants { Constants { slot_of: Map.of_pairs([(0, zero_slot)]) } }

// Returns none if the value is new and the slots are full.
pub fn Constants.place(edit self, value: Packed) -> Slot? {
  if @slot_of.get(value) is some(slot) { return slot }
  slot = try u8.of(@slot_of.size + zero_slot)
  @slot_of[value] = slot
  slot
}

// What the slots hold as a run starts.
pub fn Constants.slots(self) -> Slots {
  var slots: Slots = [0; slot_count]
  for value, slot in @slot_of { slots[slot] = value }
  slots
}
