// How many instructions of each operation have finished directly, since the ledger last took them.
//
// Each count is the first of two lanes, so that it stays in one of the host's vector registers, and
// one instruction adds to it. One array of all eight would be kept in memory.
import ../core/instruction { Operation }

type Lanes = [Int; 2]

inline fn increment(edit lanes: Lanes) {
  for lane in 0..2 { lanes[lane] +%= 1 }
}

pub data Counts {
  add: Lanes = [0; 2],
  subtract: Lanes = [0; 2],
  multiply: Lanes = [0; 2],
  divide: Lanes = [0; 2],
  less: Lanes = [0; 2],
  equal: Lanes = [0; 2],
  get_field: Lanes = [0; 2],
  set_field: Lanes = [0; 2],
}

pub inline fn Counts.count(edit self, operation: Operation) {
  claim @has_one_more(operation, old self)

  match operation {
    :add => increment(edit @add)
    :subtract => increment(edit @subtract)
    :multiply => increment(edit @multiply)
    :divide => increment(edit @divide)
    :less => increment(edit @less)
    :equal => increment(edit @equal)
    :get_field => increment(edit @get_field)
    :set_field => increment(edit @set_field)
  }
}

pub inline fn Counts.of(self, operation: Operation) -> Int {
  match operation {
    :add => @add[0]
    :subtract => @subtract[0]
    :multiply => @multiply[0]
    :divide => @divide[0]
    :less => @less[0]
    :equal => @equal[0]
    :get_field => @get_field[0]
    :set_field => @set_field[0]
  }
}

pub spec fn Counts.has_one_more(self, operation: Operation, before: Counts) -> Bool {
  every other: Operation { @of(other) == before.of(other) +% Int(other == operation) }
}
