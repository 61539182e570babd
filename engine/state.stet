// The part of a run that's kept in memory. The rest is in a Cursor.

part proofs/stack

import ../core/execute { Registers, WordCount }
import ../core/instruction { register_count }
import ../core/machine { Options }
import ../core/model { Routine }
import ../core/packed { Packed, pack }
import ../core/records { Records }
import ../core/table { PairIndex, pair_at }
import ../core/word { Word }
import ./code { Code, Route, has_a_route }
import ./flow { Flow, RegisterSet, first_of, has, last_of, only, without_first }
import ./ledger { Ledger, Pending, Visit }
import ./slots { Base, Slots, handler_base, program_base }
import ./proofs/values { base_at, has_origins, is_kept }

// A handler that's in progress, and the op that's waiting for it.
pub data Frame { caller: Size = 0, visit: Visit = Visit.new() }

pub data State {
  code: read Code,
  options: Options,
  slots: Slots,
  pause_below: Int = 0,  // The hot loop pauses when there's less fuel than this.
  ledger: Ledger = Ledger.new(),

  records: Records = Records.new(),
  results: List<Word> = [],
  free_words: WordCount,

  // The innermost frame is kept apart, so that a dispatch from the program touches no list.
  frame: Frame = Frame {},
  outer_frames: List<Frame> = [],
  saved: List<Packed> = [],
  leaf_caller: Size = 0,
}

// Opens the tally for a pair's first dispatch, or returns none if it has no handler.
pub fn State.open_tally(edit self, pair: PairIndex) -> Int? {
  proved require @code.is_valid() and @code.has_shape() and @ledger.find(pair) is none
  claim never panics
  claim terminates
  claim @has_opened(pair, result, old self)

  proof has_a_route(@code, pair_at(pair))
  var route = copy (try @code.routes.get(@code.route_of[pair]))
  route.link.charge.cycles += @options.dispatch_cycles
  route.link.charge.unchecked += @options.dispatch_cycles
  @ledger.open(pair, route)
}

// A routine that's waiting for a handler, and those below it.
pub spec data Caller { routine: Routine, waiting: List<Routine>, pending: List<Pending> }

// Handlers all use the same slots, so one that's interrupted saves the registers it still needs.
pub inline fn State.suspend_handler(edit self, op: Size, caller: ProofOnly<Caller>) {
  spec routine = caller.routine
  spec waiting = caller.waiting
  spec pending = caller.pending

  proved require @has_frames(waiting, pending) and not waiting.is_empty()
  proved require @has_detail_of(op, routine) and is_kept(@code.flow(), routine, @slots)
  claim never panics
  claim terminates
  claim @has_suspended(routine, waiting, pending)

  @outer_frames.push(@frame)
  var kept = @code.details[op].kept
  spec set = kept
  spec var from = 0
  while kept != 0 {
    invariant 0 <= from <= register_count
      and @saved == old @saved + chosen(routine.registers, set, from)
    invariant every register in 0..register_count {
      has(kept, u8(register)) == (register >= from and has(set, u8(register)))
    }

    decreases kept

    proof chooses_none(routine.registers, set, from, first_of(kept))
    @saved.push(@slots[handler_base + first_of(kept)])
    spec from = first_of(kept) + 1
    kept = without_first(kept)
  }

  proof chooses_none(routine.registers, set, from, register_count)
}

pub inline fn State.restore_handler(edit self, caller: ProofOnly<Caller>) {
  spec routine = caller.routine
  spec waiting = caller.waiting
  spec pending = caller.pending

  proved require @has_suspended(routine, waiting, pending)
    and @has_detail_of(@frame.caller, routine)
  claim never panics
  claim terminates
  claim @has_frames(waiting, pending) and is_kept(@code.flow(), routine, @slots)
  claim @differs_only_at(handler_base, old @slots)

  prove (waiting + [routine])[..waiting.size] == waiting
  var kept = @code.details[@frame.caller].kept
  spec set = kept
  spec var to = register_count
  while kept != 0 {
    invariant 0 <= to <= register_count
      and @saved == spilled(@code.flow(), waiting) + chosen(routine.registers, set, to)
    invariant every register in 0..register_count {
      has(kept, u8(register)) == (register < to and has(set, u8(register)))
    }

    invariant every register in to..register_count {
      not has(set, u8(register))
        or @slots[handler_base + register] == pack(routine.registers[register])
    }

    invariant @differs_only_at(handler_base, old @slots)
    decreases to

    register = last_of(kept)
    proof chooses_none(routine.registers, set, register + 1, to)
    @slots[handler_base + register] = @saved.pop() else panic("each kept register was saved")
    kept ^= only(register)
    spec to = register
  }

  proof chooses_none(routine.registers, set, 0, to)
  @frame = @outer_frames.pop() else panic("each outer handler has a frame")
}
