// What the worked examples share. They only use the package as a caller would.
import tagged { Fault, Location, Options, Processor, Profile, ProfiledFault, Word }

// With `overflowing`, both additions dispatch, and the first one's handler dispatches again.
pub const wrapping = """
  add r2, r0, r1
  add r3, r2, r1
  less r4, r1, r1
  output r3
  halt
  handler add 0 0
  retag r0, r0, 2
  add r0, r0, r1
  resume r0
  handler add 2 *
  raw_add r0, r0, r1
  retag r0, r0, 2
  resume r0
  """

pub const overflowing: List<Word> = [Word.small(2_147_483_647), Word.small(1)]
pub const ones: List<Word> = [Word.small(1), Word.small(1)]

pub fn load(source: Str, trial: Str = "") -> Processor {
  assembly = tagged.assemble(source)
  Processor.load(assembly.program, assembly.handlers, tagged.assemble_trial(trial))
}

// How a run faults, which has to be the same with and without a profile.
pub fn fault_of(
  processor: Processor,
  arguments: [Word],
  options: Options = Options {},
) -> ProfiledFault {
  _ = processor.run_profiled(arguments, options) catch ProfiledFault(stopped) {
    _ = processor.run(arguments, options) catch Fault(fault) {
      expect fault == stopped.fault
      return stopped
    }

    panic("only the profiled run faulted")
  }

  panic("the program halted")
}

pub fn word(tag: u8, payload: i32) -> Word { Word { tag, payload } }

pub fn in_program(instruction: Int) -> Location { Location { handler: none, instruction } }
pub fn in_handler(handler: Int, instruction: Int) -> Location { Location { handler, instruction } }

// Each row's site and pair, and then its direct count, dispatched count, cycles and inclusive
// cycles.
pub fn shown(profile: Profile) -> List<Text> {
  profile.rows.map(row => {
    "{row.site}, {row.pair}: {row.direct} {row.dispatched} {row.cycles} {row.inclusive_cycles}"
  })
}
