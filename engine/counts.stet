// How many instructions of each operation have finished directly, since the ledger last took them.
//
// These are floats, so that they stay in the host's vector registers, and one instruction counts.
// They're exact up to 2^53, and the ledger takes them after every million cycles or so. An array
// would be kept in memory.
import ../core/instruction { Operation }

pub data Counts {
  add: F64 = 0.0,
  subtract: F64 = 0.0,
  multiply: F64 = 0.0,
  divide: F64 = 0.0,
  less: F64 = 0.0,
  equal: F64 = 0.0,
  get_field: F64 = 0.0,
  set_field: F64 = 0.0,
}

pub inline fn Counts.count(edit self, operation: Operation) {
  match operation {
    :add => @add += 1.0
    :subtract => @subtract += 1.0
    :multiply => @multiply += 1.0
    :divide => @divide += 1.0
    :less => @less += 1.0
    :equal => @equal += 1.0
    :get_field => @get_field += 1.0
    :set_field => @set_field += 1.0
  }
}

pub inline fn Counts.of(self, operation: Operation) -> Int {
  count = match operation {
    :add => @add
    :subtract => @subtract
    :multiply => @multiply
    :divide => @divide
    :less => @less
    :equal => @equal
    :get_field => @get_field
    :set_field => @set_field
  }

  count.to_int(0, (1 << 53) - 1) else panic("the ledger takes counts while they're exact")
}
