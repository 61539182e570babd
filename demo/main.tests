import system { FakeLog, FakeStdout }

test "the demo prints the true sum, and its costs" {
  var stdout = FakeStdout.new()
  code = with Console = edit stdout, Log = FakeLog.new() { main() }
  expect code == 0
  expect stdout.out.utf8_lossy() == """
    The sum is 2,450,035,000.

                        direct  dispatched      cycles   inclusive
    add 0 0             45,401           1      45,412      45,433
    add 2 0                  0      24,599     368,985     467,381
    subtract 0 0        70,000           0      70,000      70,000
    get_field 1 0       49,198           0      49,198      49,198
    set_field 1 0       49,200           0      49,200      49,200
    unchecked                                   70,003
    total                                      652,798

    Hardware checks save 715,197 cycles, or 52%.

    """
}

test "the wide total carries past 32 bits" {
  assembly = tagged.assemble(source)
  count = each(65_535, 65_536, 140_000)
  report = Processor.load(assembly.program, assembly.handlers).run([Word.small(i32(count))])
  expect number_of(report.results[0], report) == count * (count + 1) / 2
}
