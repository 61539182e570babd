// Adds up the numbers to 70,000, which overflows on the way, and shows where the cycles went.
import tagged { Processor, Report, Word, small_tag }

const source: Str = embed "sum.asm"

// A test of the tags, a branch on that, and a branch on overflow.
const software_check_cycles = 3

fn number_of(word: Word, report: Report) -> Int {
  if word.tag == small_tag { return word.payload }
  some([low, high]) = report.fields(word) else panic("a wide integer has two fields")
  Int(high.payload) * (1 << 32) + u32.wrap(low.payload)
}

fn print_row(name: Str, cells: [Text]) {
  Console.print(name.pad_end(14) + cells.map(cell => cell.pad_start(12)).join(""))
}

fn main() {
  assembly = tagged.assemble(source)
  processor = Processor.load(assembly.program, assembly.handlers)
  report = processor.run([Word.small(70_000)])
  Console.print("The sum is {number_of(report.results[0], report).with_commas()}.\n")

  print_row("", ["direct", "dispatched", "cycles", "inclusive"])
  for cost in report.costs {
    counts = [cost.direct, cost.dispatched, cost.cycles, cost.inclusive_cycles]
    print_row("{cost.pair}", counts.map(count => count.with_commas()))
  }

  print_row("unchecked", ["", "", report.unchecked_cycles.with_commas()])
  print_row("total", ["", "", report.cycles.with_commas()])

  saved = report.cycles_saved(software_check_cycles)
  percent = 100 * saved / (report.cycles + saved)
  Console.print("\nHardware checks save {saved.with_commas()} cycles, or {percent}%.")
}
