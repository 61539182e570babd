// What each op does. It's all inlined, so that the cursor stays in the host's registers.
import hint
import ../core/instruction { Opcode, Operation }
import ../core/packed { Packed, are_small, is_small, pack, payload_of, tag_of, unpack, with_tag }
import ../core/table { Pair, index_of }
import ./code { Code, Op }
import ./slots { handler_base }
import ./state { Frame, State }

pub data Cursor {
  code: read Code,
  next: Size = 0,  // The op that's about to run.

  // The cycles that are left, and the running routine's unchecked ones, as they'll be when the
  // stretches that are under way have finished.
  fuel: Int,
  unchecked: Int,
}

pub inline fn Cursor.op(self) -> read Op { @code.ops[@next] }

// Runs the next op, whose step this is. Returns false if it can't finish, and then nothing has
// changed, or if it has jumped to a stretch that the fuel doesn't cover.
pub inline fn Cursor.perform(edit self, step: Opcode, edit state: State) -> Bool {
  (left, right) = (state.slots[@op().b], state.slots[@op().c])
  (x, y) = (payload_of(left), payload_of(right))
  answer: Packed = match step {
    :add => small(left + right) else return false
    :subtract => difference(left, right) else return false
    :multiply => product(left, right) else return false
    :divide => exact_quotient(left, right) else return false
    :less => if are_small(left, right) { Int(left < right) } else { return false }
    :equal => if are_small(left, right) { Int(left == right) } else { return false }
    :get_field => state.records.read(state.records.locate(left, right) else return false)
    :set_field => {
      // The register is written too, as it would be by a handler.
      value = state.slots[@op().stored]
      state.records.write(state.records.locate(left, right) else return false, value)
      value
    }

    :raw_add => Int(x +% y)
    :raw_subtract => Int(x -% y)
    :raw_multiply => Int(x *% y)
    :raw_multiply_high => (Int(x) * y) >> 32
    :raw_divide => if y != 0 { i32.wrap(Int(x) / y) } else { return false }
    :raw_and => payload_of(left & right)
    :raw_or => payload_of(left | right)
    :raw_xor => payload_of(left ^ right)
    :raw_shift_left => Int(x <<% (y & 31))
    :raw_shift_right => x >> (y & 31)
    :raw_less => Int(x < y)
    :raw_below => Int(u32.wrap(x) < u32.wrap(y))
    :raw_equal => Int(x == y)

    :constant => state.code.sites[@next].literal
    :move => left
    :tag_of => tag_of(left)
    :retag => with_tag(@op().c, x)
    :new_record => {
      if not (0 <= left < state.free_words) { return false }
      state.free_words -= left + 1
      pack(state.records.allocate(left))
    }
    :output => {
      if state.free_words == 0 { return false }
      state.free_words -= 1
      state.results.push(unpack(left))
      return @jump_if(false)
    }

    :jump => return @jump_if(true)
    :jump_if => return @jump_if(left != 0)
    :jump_unless => return @jump_if(left == 0)
    :resume => {
      @leave(edit state)
      left
    }
    :halt | :abort => return false
  }

  if Int(step) < 8 { state.ledger.count_direct(Operation.all[Int(step)]) }
  state.slots[@op().a] = answer
  @next += 1
  true
}

inline fn small(exact: Int) -> Packed? {
  if is_small(exact) { exact } else { none }
}

inline fn difference(left: Packed, right: Packed) -> Packed? {
  if is_small(right) { small(left - right) } else { none }
}

inline fn product(left: Packed, right: Packed) -> Packed? {
  if are_small(left, right) { small(Int(payload_of(left)) * payload_of(right)) } else { none }
}

inline fn exact_quotient(left: Packed, right: Packed) -> Packed? {
  if not are_small(left, right) or right == 0 { return none }
  quotient = left / right
  if quotient * right == left { small(quotient) } else { none }
}

inline fn Cursor.jump_if(edit self, is_taken: Bool) -> Bool {
  if not is_taken {
    @next += 1
    return true
  }

  link = @code.links[@next]
  @next = link.to
  @unchecked += link.charge.unchecked
  @fuel -= link.charge.cycles
  @fuel >= 0
}

pub inline fn Cursor.pair(self, state: State) -> Pair {
  Op { operation, b, c, .. } = @op()
  Pair { operation, left: tag_of(state.slots[b]), right: tag_of(state.slots[c]) }
}

// Starts the handler for an op whose check has failed. Returns false if there's none, if handlers
// are at their deepest, or if that would leave less fuel than `least_fuel`.
pub inline fn Cursor.dispatch(edit self, edit state: State, least_fuel: Int) -> Bool {
  pair = index_of(@pair(state))
  tally = state.ledger.find(pair) else {
    hint.cold_path()
    state.open_tally(pair) else return false
  }

  handler = state.ledger.tallies[tally].handler
  fuel = @fuel - handler.charge.cycles
  if fuel < least_fuel or state.depth >= state.options.max_depth { return false }

  state.push_frame(Frame { caller: @next, visit: state.ledger.enter(tally, @fuel, @unchecked) })
  inputs = [state.slots[@op().b], state.slots[@op().c], state.slots[@op().stored]]
  for register, input in inputs { state.slots[handler_base + register] = input }
  (@next, @fuel, @unchecked) = (handler.to, fuel, handler.charge.unchecked)
  true
}

// Ends the running handler, and goes back to the op that it interrupted.
pub inline fn Cursor.leave(edit self, edit state: State) {
  @unchecked = state.ledger.leave(state.frame.visit, @fuel, @unchecked)
  @next = state.frame.caller
  state.pop_frame()
}
