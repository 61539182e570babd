// What a trial text may hold, and the lines that it has when it's joined to a shared one.
import tagged { Location, SyntaxError, Word, assemble_trial }
import ./helpers { in_handler, load }

const shared = """
  add r2, r0, r1
  output r2
  halt
  handler add 2 *
  done:
  constant r0, 11
  resume r0
  """

const doubling = "handler add 2 *\nadd r0, r1, r1\nresume r0"
const mark = "\u{feff}"  // The byte order mark.
const a_handler_line = "a `handler` line"

data Outcome { answer: Word, cycles: Int, lines: List<Int?> }

// Tries a handler as README.md says to, and finds the line of each row.
fn outcome(trial: Str, source: Str = shared, left_tag: u8 = 2) -> Outcome {
  run = load(source, trial).run_profiled([Word { tag: left_tag, payload: 5 }, Word.small(1)])
  lines = tagged.source_lines("{source}\n{trial}")
  Outcome {
    answer: run.report.results[0],
    cycles: run.report.cycles,
    lines: run.profile.rows.map(row => lines.line_of(row.site)),
  }
}

test "a trial handler runs, and its lines follow the shared ones" {
  expect outcome(doubling) == Outcome { answer: Word.small(2), cycles: 8, lines: [1, 9] }
  expect outcome("handler add 2 *\ndone:\nadd r0, r1, r1\nresume r0")
    == Outcome { answer: Word.small(2), cycles: 8, lines: [1, 10] }
}

test "a byte order mark at the start of either text moves no line" {
  line_break = each("\n", "\r\n")
  source = each("", mark) + shared.replace("\n", line_break)
  (above, line) = each(("", 9), ("; note\n", 10))
  trial = "{mark}{above}{doubling}".replace("\n", line_break)
  expect outcome(trial, source) == Outcome { answer: Word.small(2), cycles: 8, lines: [1, line] }
}

test "a mark that doesn't start a text isn't dropped from its code" {
  labels = "handler add 2 *\ndone:\njump {mark}done\n{mark}done:\nadd r0, r1, r1\nresume r0"
  expect outcome(labels) == Outcome { answer: Word.small(2), cycles: 9, lines: [1, 12] }

  expect assemble_trial("{mark}{mark}{doubling}") fails SyntaxError {
    line: 1,
    expected: a_handler_line,
  }

  twice = "{doubling}\n{mark}{doubling}"
  expect assemble_trial(twice) fails SyntaxError { line: 4, expected: "an instruction" }
  expect tagged.assemble(twice) fails SyntaxError { line: 4, expected: "an instruction" }
}

test "only source_lines passes over a mark on a later handler line" {
  joined = "halt\n{mark}handler add 0 0\nresume r0"
  expect tagged.assemble(joined) fails SyntaxError { line: 2, expected: "an instruction" }
  expect tagged.source_lines(joined).line_of(in_handler(0, 0)) == 3
}

test "a text of blank lines and comments is an empty trial set" {
  trial = each("", "; note", mark, " \t\n\n; {doubling.replace("\n", "\n; ")}\n")
  expect assemble_trial(trial).is_empty()
  expect outcome(trial) == Outcome { answer: Word.small(11), cycles: 8, lines: [1] }
}

test "a trial wildcard only gets the pairs that no shared handler is closer to" {
  trial = "handler add * *\nconstant r0, 22\nresume r0"
  expect outcome(trial).answer == Word.small(11)
  expect outcome(trial, left_tag: 3).answer == Word.small(22)
}

test "an instruction above a trial text's first handler is refused" {
  (trial, line) = each(
    ("; {doubling}", 2),
    ("constant r5, 7\nhandler add 2 *\nadd r0, r5, r1\nresume r0", 1),
    ("halt\nhandler add 2 *\nbogus", 1),
  )

  expect assemble_trial(trial) fails SyntaxError { line, expected: a_handler_line }
}

test "a label above a trial text's first handler is refused" {
  (above, line) = each(("done:", 1), ("other:", 1), ("; note\n\ndone:", 3))
  expect assemble_trial("{above}\n{doubling}") fails SyntaxError { line, expected: a_handler_line }
}

test "a mistake inside a trial handler is reported as in any text" {
  expect assemble_trial("handler add 2 *\nbogus") fails SyntaxError {
    line: 2,
    expected: "an instruction",
  }

  expect assemble_trial(
    "handler add 2 *\ndone:\nresume r0\ndone:\nhandler add 3 *\nresume r0"
  ) fails SyntaxError { line: 4, expected: "a label that isn't in use" }
}

type Role = blank | heading | instruction | other

// Each kind of line that a text can have, good or bad.
table Line             | text: Str                 | role: Role {
  empty                | " \t"                     | :blank
  comment              | "; handler add 2 *"       | :blank
  heading              | " handler add 2 * ; note" | :heading
  bad_heading          | "handler add"             | :heading
  label                | "done:"                   | :other
  marked_label         | "\u{feff}done:"           | :other
  label_like_a_heading | "handler:"                | :other
  instruction          | "resume r0"               | :instruction
  jump                 | "jump done"               | :instruction
  nonsense             | "bogus"                   | :other
  comma                | ","                       | :other
}

// Every sequence of up to so many lines.
fn all_texts(max_lines: Int) -> List<List<Line>> {
  var texts: List<List<Line>> = [[]], longest = copy texts
  for _ in 0..max_lines {
    longest = longest.flat_map(lines => Line.all.map(line => lines + [line]))
    texts.extend(longest)
  }

  texts
}

fn written(lines: [Line], line_break: Str) -> Text { lines.map(line => line.text).join(line_break) }

type Assembled = bytes(List<u8>) | refused(SyntaxError)

fn as_trial(text: Str) -> Assembled {
  :bytes(assemble_trial(text)) catch error { :refused(error) }
}

fn as_any_text(text: Str) -> Assembled {
  :bytes(tagged.assemble(text).handlers) catch error { :refused(error) }
}

test "every line of a trial text is blank or part of a handler, or else the text is refused" {
  line_break = each("\n", "\r\n")
  for lines in all_texts(4) {
    text = written(lines, line_break)
    expected: Assembled = match lines.find_where(line => line.role != :blank) {
      some(first) if lines[first].role != :heading => {
        :refused(SyntaxError { line: first + 1, expected: a_handler_line })
      }
      else => as_any_text(text)
    }

    assembled = as_trial(text)
    expect (text, assembled) == (text, expected)
    if assembled is :bytes(bytes) {
      expect bytes.size == 8 * lines.count(line => line.role is :heading | :instruction)
    }
  }
}

data Sample { lines: List<Line>, text: Text }

// Each short text, as an editor might save it, or a careless tool that adds a second mark.
fn samples(max_lines: Int, line_break: Str) -> List<Sample> {
  all_texts(max_lines).flat_map(lines => {
    [0, 1, 2].map(marks => Sample { lines, text: mark.repeat(marks) + written(lines, line_break) })
  })
}

// Counts off the lines of the program's instructions, and then of each handler's.
fn add_lines(lines: [Line], first_number: Int, edit routines: List<List<Int>>) {
  for index, line in lines {
    if line.role == :heading { routines.push([]) }
    if line.role == :instruction { routines[routines.size - 1].push(first_number + index) }
  }
}

test "any two texts that are accepted give each place its line when they're joined" {
  (line_break, ending) = each(("\n", ""), ("\n", "\n"), ("\r\n", ""), ("\r\n", "\r"))
  sources = samples(2, line_break).filter(sample => as_any_text(sample.text + ending) is :bytes(_))
  trials = samples(3, line_break).filter(sample => as_trial(sample.text) is :bytes(_))
  expect sources.size > 100 and trials.size > 100

  for source in sources {
    above = source.text + ending + "\n"
    for trial in trials {
      var routines: List<List<Int>> = [[]]
      add_lines(source.lines, 1, edit routines)
      add_lines(trial.lines, above.count("\n") + 1, edit routines)

      lines = tagged.source_lines(above + trial.text)
      for number, numbers in routines {
        handler = if number == 0 { none } else { some(number - 1) }
        for instruction in 0..=numbers.size {
          expect lines.line_of(Location { handler, instruction }) == numbers.get(instruction)
        }
      }
    }
  }
}
