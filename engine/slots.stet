// The engine keeps every operand in one array of slots: three sets of registers, and then the
// code's constants. So no step needs a second form for a constant operand.
import ../core/instruction { register_count }
import ../core/packed { Packed }

pub const slot_count = 256

pub type Slot = u8
pub type Slots = [Packed; slot_count]

// The slots of the program's r0, of a leaf's, and of any other handler's.
pub type Base = Slot where it == 0 or it == register_count or it == 2 * register_count

pub const program_base: Base = 0
pub const leaf_base: Base = register_count
pub const handler_base: Base = 2 * register_count

// The first constant is the small integer 0.
pub const zero_slot: Slot = 3 * register_count

pub type Constants { slot_of: Map<Packed, Slot> }
  claim @slot_of.get(0) == zero_slot
  claim every number, entry in @slot_of.entry_list() { entry.value == zero_slot + number }

pub spec fn Constants.holds(self, slot: Slot, value: Packed) -> Bool {
  claim not result or slot >= zero_slot

  @slot_of.get(value) == slot
}

pub fn Constants.new() -> Constants { Constants { slot_of: Map.of_pairs([(0, zero_slot)]) } }

// Returns none if the value is new and the slots are full.
pub fn Constants.place(edit self, value: Packed) -> Slot? {
  claim if result is some(slot) { @holds(slot, value) }
  claim @extends(old self)

  if @slot_of.get(value) is some(slot) { return slot }
  slot = try u8.of(@slot_of.size + zero_slot)
  @slot_of[value] = slot
  slot
}

pub spec fn Constants.extends(self, earlier: Constants) -> Bool {
  every slot: Slot {
    every value: Packed { not earlier.holds(slot, value) or @holds(slot, value) }
  }
}

// What the slots hold as a run starts.
pub fn Constants.slots(self) -> Slots {
  claim never panics
  claim @are_in(result)
  claim every slot in 0..=Int(zero_slot) { result[slot] == 0 }

  var slots: Slots = [0; slot_count]
  for value, slot in @slot_of { slots[slot] = value }
  slots
}

pub spec fn Constants.are_in(self, slots: Slots) -> Bool {
  every slot: Slot {
    every value: Packed { not @holds(slot, value) or slots[slot] == value }
  }
}
