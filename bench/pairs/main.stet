// Compares a profiled run's time with an ordinary one's, as more sites each see more tag pairs.
import tagged { Processor, Word }

const additions = 40_000_000

// A loop of additions that runs r0 times, and takes the next of its pairs each time. The payloads
// overflow, so even two small integers dispatch. The number of pairs has to be a power of two.
fn source_for(sites: Int, pairs: Int) -> Text {
  var source = "constant r1, 16\nnew_record r1, r1\n"
  for tag in 0..16 {
    source.add("constant r2, {tag}\nconstant r3, {tag}:2147483647\nset_field r3, r1, r2\n")
  }

  source + """
      constant r8, 1
      constant r9, 4
      constant r10, 15
      constant r11, {pairs - 1}
    next:
      raw_and r3, r0, r11
      raw_shift_right r2, r3, r9
      raw_and r3, r3, r10
      get_field r2, r1, r2
      get_field r3, r1, r3
      {"add r4, r2, r3\n".repeat(sites)}
      raw_subtract r0, r0, r8
      jump_if r0, next
      halt
    handler add * *
      resume r0
    """
}

fn compare(sites: Int, pairs: Int) {
  assembly = tagged.assemble(source_for(sites, pairs))
  processor = Processor.load(assembly.program, assembly.handlers)
  arguments = [Word.small(i32(additions / sites))]

  start = Clock.monotonic()
  report = processor.run(arguments)
  middle = Clock.monotonic()
  run = processor.run_profiled(arguments)
  (ordinary, profiled) = (middle - start, Clock.monotonic() - middle)
  if run.report != report { panic("the profile changed the run") }

  ratio = (profiled.float_seconds() / ordinary.float_seconds()).to_fixed(1)
  Console.print(
    "{sites} sites, {pairs} pairs each, {run.profile.rows.size} rows: "
      + "{profiled.ms()} ms for {ordinary.ms()} ms, or {ratio} times"
  )
}

fn main() {
  for sites in [100, 1000, 10_000] {
    for pairs in [1, 4, 256] { compare(sites, pairs) }
  }
}
