// How a run ended, as the engine and the plain machine each report it.
import ./execute { Cause }
import ./meter { Cost }
import ./model { Ending, Model }
import ./records { Records }
import ./table { pair_count }
import ./word { Word }

pub data Run {
  cause: Cause?,          // This is none if the program halted.
  backtrace: List<Size>,  // After a fault, the instructions in progress, outermost first.
  cycles: Int,
  unchecked_cycles: Int,
  costs: List<Cost>,
  results: List<Word>,
  records: Records,
}

pub spec fn Run.describes(self, ending: Ending) -> Bool {
  (last, account) = (ending.last, ending.last.account)
  @cause == ending.cause
    and (@cause is none or is_backtrace(@backtrace, last))
    and @results == last.results
    and @records == last.records
    and @cycles == account.cycles()
    and @unchecked_cycles == account.charged(none)
    and @costs == account.costs(pair_count)
}

pub spec fn is_backtrace(backtrace: [Size], model: Model) -> Bool {
  routines = model.waiting + [model.running]
  backtrace.size == routines.size
    and every depth, routine in routines { backtrace[depth] == routine.at }
}
