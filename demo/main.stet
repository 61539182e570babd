// Adds up the numbers to 70,000, which overflows on the way, and shows where the cycles went.
import tagged { CheckPrices, Prices, Pricing, Processor, ProfiledRun, Report, Word, small_tag }

const source: Str = embed "sum.asm"

// The handlers only reach into their own boxes, which software wouldn't check.
const handler_prices = CheckPrices { get_field: 0, set_field: 0 }

fn number_of(word: Word, report: Report) -> Int {
  if word.tag == small_tag { return word.payload }
  some([low, high]) = report.fields(word) else panic("a wide integer has two fields")
  Int(high.payload) * (1 << 32) + u32.wrap(low.payload)
}

fn print_row(name: Str, cells: [Text]) {
  Console.print(name.pad_end(14) + cells.map(cell => cell.pad_start(12)).join(""))
}

fn print_savings(pricing: Pricing) {
  lines = tagged.source_lines(source)
  print_row("", ["line", "direct", "dispatched", "cycles", "inclusive", "saving"])
  for priced in pricing.by_row {
    row = priced.row
    line = lines.line_of(row.site) else panic("a row's site is an instruction")
    cells = [line, row.direct, row.dispatched, row.cycles, row.inclusive_cycles, priced.saving]
    print_row("{row.pair}", cells.map(cell => cell.with_commas()))
  }
}

fn main() {
  assembly = tagged.assemble(source)
  processor = Processor.load(assembly.program, assembly.handlers)
  ProfiledRun { report, profile } = processor.run_profiled([Word.small(70_000)])
  Console.print("The sum is {number_of(report.results[0], report).with_commas()}.\n")

  print_row("", ["direct", "dispatched", "cycles", "inclusive"])
  for cost in report.costs {
    counts = [cost.direct, cost.dispatched, cost.cycles, cost.inclusive_cycles]
    print_row("{cost.pair}", counts.map(count => count.with_commas()))
  }

  print_row("unchecked", ["", "", report.unchecked_cycles.with_commas()])
  print_row("total", ["", "", report.cycles.with_commas()])
  Console.print("")

  pricing = profile.price(Prices { handlers: handler_prices })
  print_savings(pricing)

  percent = 100 * pricing.total_saving / pricing.software_cycles
  Console.print(
    "\nHardware checks save {pricing.total_saving.with_commas()} cycles, or {percent}%."
  )
}
