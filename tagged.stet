// An emulator for an invented processor that checks type tags in hardware. Common cases finish in
// one cycle, and the rest go to handlers that supply the result. README.md describes the machine.

pub module

import ./core/account { adds_up }
import ./core/assembler
import ./core/execute
import ./core/format
import ./core/image { Image }
import ./core/instruction { register_count }
import ./core/load_error
import ./core/location
import ./core/machine
import ./core/meter
import ./core/model { Ending, Model }
import ./core/profile as profiles
import ./core/records { Records }
import ./core/run { Run }
import ./core/table { pair_count }
import ./core/word
import ./engine/code { Code }
import ./engine/engine

pub type Tag = word.Tag
pub type Word = word.Word
pub type Operation = instruction.Operation
pub type Pair = table.Pair
pub type Cost = meter.Cost
pub type Profile = profiles.Profile
pub type Row = profiles.Row
pub type Prices = profiles.Prices
pub type CheckPrices = profiles.CheckPrices
pub type Pricing = profiles.Pricing
pub type RowSaving = profiles.RowSaving
pub type PairSaving = profiles.PairSaving
pub type NeededCheck = profiles.NeededCheck
pub type Options = machine.Options
pub type WordCount = execute.WordCount
pub type Cause = execute.Cause
pub type Location = location.Location
pub type LoadError = load_error.LoadError
pub type Section = load_error.Section
pub type Problem = load_error.Problem
pub type Assembly = assembler.Assembly
pub type SourceLines = assembler.SourceLines
pub type SyntaxError = assembler.SyntaxError

pub const small_tag: Tag = word.small_tag
pub const record_tag: Tag = word.record_tag

// Turns assembly text into the bytes that Processor.load takes.
pub fn assemble(source: Str) -> Assembly fails SyntaxError {
  claim never panics
  claim terminates

  assembler.assemble(source)
}

// Turns a text of just handlers into the trial set that Processor.load takes. Only blank lines and
// comments may come before the first `handler` line, so no code or label is left out of the set.
pub fn assemble_trial(source: Str) -> List<u8> fails SyntaxError {
  claim never panics
  claim terminates

  assembler.assemble_trial(source)
}

// Finds the line of each instruction that `assemble` makes of the text, and fails as it does. But
// it allows for the byte order mark of a trial text that has been joined to a shared one.
pub fn source_lines(source: Str) -> SourceLines fails SyntaxError {
  claim never panics
  claim terminates

  assembler.source_lines(source)
}

// A program and its handlers, checked and ready to run any number of times.
pub type Processor { image: Image, code: Code }
  claim @code.is_valid() and @code.flow().code == @image.code and @code.source.table == @image.table

// The trial set is a second lot of handler bytes. Each of its handlers overrides any shared one for
// the same entry, and they're numbered on from the last shared one.
pub fn Processor.load(program: [u8], handlers: [u8], trial: [u8] = []) -> Processor
    fails LoadError {
  claim never panics
  claim terminates

  claim succeeds == format.is_valid(program, handlers, trial)

  // Image.new says what the bytes mean.
  claim if succeeds {
    Image.new(program, handlers, trial) returns image and identical(result.image, image)
  }

  loaded = Image.new(program, handlers, trial)
  Processor { code: Code.new(loaded), image: loaded }
}

// Runs the program from its first instruction, with the arguments in r0, r1 and so on. Each run
// starts with no records.
pub fn Processor.run(self, arguments: [Word] = [], options: Options = Options {}) -> Report
    fails Fault {
  require arguments.size <= register_count

  spec ending = Model.new(@image, arguments, options).ending()

  claim never panics
  claim terminates

  // It reports just how the model ends, so proved.stet's laws hold of it.
  claim if succeeds { ending.cause is none and result.describes(ending.last) }
  claim if fails fault { fault.describes(ending, @image) }

  claim if succeeds { result.cycles <= options.max_cycles }
  claim if fails fault { fault.report.cycles <= options.max_cycles }

  run = engine.run(@code, arguments, options)
  proof adds_up(ending.last.account)
  @report(run)
}

// The same run, which also gives a profile, whether it halts or faults. It takes a few times as
// long, because it's on the plain machine, and far longer if many sites each see many pairs.
pub fn Processor.run_profiled(
  self,
  arguments: [Word] = [],
  options: Options = Options {},
) -> ProfiledRun fails ProfiledFault {
  require arguments.size <= register_count

  spec ending = Model.new(@image, arguments, options).ending()

  claim never panics
  claim terminates
  claim if succeeds {
    ending.cause is none and result.report.describes(ending.last)
  }

  claim if fails stopped { stopped.fault.describes(ending, @image) }
  claim if succeeds { result.report.cycles <= options.max_cycles }

  // Nothing in the profile is lost, or counted twice.
  claim if succeeds { accounts_for(result.profile, result.report, options) }
  claim if fails stopped { accounts_for(stopped.profile, stopped.fault.report, options) }

  (run, profile) = machine.run_profiled(@image, arguments, options)
  proof adds_up(ending.last.account)
  report = @report(run) catch Fault(fault) { fail ProfiledFault { fault, profile } }
  ProfiledRun { report, profile }
}

// Returns the report of a run that halted, or fails with its fault.
inline fn Processor.report(self, take run: Run) -> Report fails Fault {
  proved require run.cycles == run.unchecked_cycles + run.costs.sum(cost => cost.cycles)
  proved require run.cause is none or not run.backtrace.is_empty()

  Run { cause, backtrace, cycles, unchecked_cycles, costs, results, records } = take run
  report = Report { results, cycles, unchecked_cycles, costs, records }
  fail Fault {
    cause: cause else return report,
    backtrace: backtrace.map(at => @image.location(at)),
    report,
  }
}

pub type Report {
  // The words that were given to `output`, in order.
  pub readonly results: List<Word>,

  // The total, which is unchecked_cycles plus the cycles of each cost.
  pub readonly cycles: Int,

  // What the program spent, outside any handler, on instructions that check no tags.
  pub readonly unchecked_cycles: Int,

  // One for each pair that ran, in order of operation, left tag and right tag.
  pub readonly costs: List<Cost>,
  records: Records,
}
  claim @cycles == @unchecked_cycles + @costs.sum(cost => cost.cycles)

spec fn Report.describes(self, last: Model) -> Bool {
  @results == last.results
    and identical(@records, last.records)
    and @cycles == last.account.cycles()
    and @unchecked_cycles == last.account.charged(none)
    and @costs == last.account.costs(pair_count)
}

spec fn accounts_for(profile: Profile, report: Report, options: Options) -> Bool {
  profiles.accounts_for(profile, report.costs, report.cycles, options.dispatch_cycles)
}

// Returns the fields of the record that a word's payload names, as they were when the run ended.
// A small integer gives none. Any other tag will do, since a handler may have retagged the record.
pub fn Report.fields(self, record: Word) -> List<Word>? {
  claim never panics
  claim if record.tag == 0 { result is none }
  claim if 1 <= record.tag <= 15 { @records.is_record(record.payload, result) }

  if record.tag == small_tag { return none }
  @records.record(record.payload)
}

// Estimates how many more cycles the run would take if software made each check, at this cost.
// It supposes that calling a slow path would cost the same as a dispatch.
pub fn Report.cycles_saved(self, software_check_cycles: u8) -> Int {
  @costs.sum(cost => cost.direct + cost.dispatched) * software_check_cycles
}

pub data Fault {
  cause: Cause,

  // Each instruction that was waiting for a handler, outermost first, and then the one that
  // faulted.
  backtrace: List<Location>,

  // All that happened before the fault.
  report: Report,
} where backtrace.size >= 1

spec fn Fault.describes(self, ending: Ending, image: Image) -> Bool {
  routines = ending.last.waiting + [ending.last.running]
  ending.cause == @cause
    and @report.describes(ending.last)
    and @backtrace.size == routines.size
    and every depth, routine in routines {
      0 <= routine.at <= 1 << 56 and @backtrace[depth] == image.location(routine.at)
    }
}

Fault is Shown {
  fn text(self) -> Text { "{@backtrace[@backtrace.size - 1]}: {@cause}" }
}

pub data ProfiledRun { report: Report, profile: Profile }

// The profile covers all that happened before the fault.
pub data ProfiledFault { fault: Fault, profile: Profile }

ProfiledFault is Shown {
  fn text(self) -> Text { "{@fault}" }
}
