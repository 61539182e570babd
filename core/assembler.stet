// Turns assembly text into program and handler bytes. README.md describes the syntax.
import ./header { write_header }
import ./instruction { Instruction, Opcode, Operation, Register }
import ./location { Location }
import ./table { Pattern }
import ./word { Tag, Word }

must not panic

pub data Assembly { program: List<u8>, handlers: List<u8> }

// Lines are counted from 1.
pub data SyntaxError { line: Int, expected: Text }

SyntaxError is Shown {
  fn text(self) -> Text { "line {@line}: expected {@expected}" }
}

// The line of each instruction in a text. It's apart from Assembly, which callers build and take
// apart as just its bytes.
pub type SourceLines { program: List<Int> = [], handlers: List<List<Int>> = [] }

// Returns none if the place names no instruction.
pub fn SourceLines.line_of(self, place: Location) -> Int? {
  claim never panics

  routine = if place.handler is some(number) { try @handlers.get(number) } else { @program }
  routine.get(place.instruction)
}

// What a line holds, apart from any comment. Commas only separate words, so a line of just commas
// assembles to nothing, but it isn't blank.
type Content = blank | commas | heading(List<Str>) | label(Str) | instruction(List<Str>)

// A `handler` line or an instruction.
type Line { number: Int, words: List<Str> }

// The program or one handler. Each label has the index of the instruction that follows it.
type Routine { heading: Line?, lines: List<Line> = [], labels: Map<Text, Size> = Map() }

pub fn assemble(source: Str) -> Assembly fails SyntaxError { assemble_lines(source.lines()) }

pub fn assemble_trial(source: Str) -> List<u8> fails SyntaxError {
  texts = source.lines()

  // Code or a label above the first handler would belong to a program, which a trial set doesn't
  // have. Commas would lose nothing, but the rule is that only blank lines and comments go there.
  if texts.find_where(text => content_of(text) is not :blank) is some(index)
      and content_of(texts[index]) is not :heading(_) {
    fail SyntaxError { line: index + 1, expected: "a `handler` line" }
  }

  assemble_lines(texts).handlers
}

pub fn source_lines(source: Str) -> SourceLines fails SyntaxError {
  var texts = source.lines(), lines = SourceLines {}
  for edit text in texts { text = without_trial_mark(text) }

  // The bytes are only written to find the mistakes that `assemble` would.
  var bytes = List<u8>()
  read_routines(texts, routine => {
    routine.write(edit bytes)
    numbers = routine.lines.map(line => line.number)
    if routine.heading is none { lines.program = numbers } else { lines.handlers.push(numbers) }
  })

  lines
}

// `lines` drops a byte order mark from the start of a text, but a trial text that's joined to
// another still has its own. That can't be before a label or an instruction, where a mark has to
// stay, since it may be part of a label's name.
fn without_trial_mark(text: Str) -> Str {
  rest = text.strip_prefix("\u{feff}") else return text
  if content_of(rest) is :label(_) | :instruction(_) { text } else { rest }
}

fn assemble_lines(texts: [Str]) -> Assembly fails SyntaxError {
  var program = List<u8>(), handlers = List<u8>()
  read_routines(texts, routine => {
    if routine.heading is none { routine.write(edit program) } else { routine.write(edit handlers) }
  })

  Assembly { program, handlers }
}

// Hands over the program and then each handler, as soon as it ends. So a mistake in one routine is
// reported before any in the next.
fn read_routines(texts: [Str], use: fn(Routine) fails SyntaxError) fails SyntaxError {
  var routine = Routine { heading: none }
  for index, text in texts {
    number = index + 1
    match take content_of(text) {
      :blank | :commas => {}
      :heading(words) => {
        use(routine)
        routine = Routine { heading: Line { number, words } }
      }
      :label(name) => {
        if routine.labels.has(name) {
          fail SyntaxError { line: number, expected: "a label that isn't in use" }
        }

        routine.labels[name] = routine.lines.size
      }
      :instruction(words) => routine.lines.push(Line { number, words })
    }
  }

  use(routine)
}

fn content_of(text: Str) -> Content {
  code = text.cut(';').0.trim()
  if code.is_empty() { return :blank }

  var words = List<Str>()
  for part in code.split(',') {
    for word in part.words() { words.push(word) }
  }

  match words {
    [] => :commas
    ["handler", ..] => :heading(words)
    [word] if word.strip_suffix(":") is some(name) => :label(name)
    else => :instruction(words)
  }
}

fn Routine.write(self, edit bytes: List<u8>) {
  if @heading is some(heading) {
    count = u32.of(@lines.size) else heading.refuse("a shorter handler")
    write_header(heading.pattern(), count, edit bytes)
  }

  for index, line in @lines { line.instruction(index, @labels).write(edit bytes) }
}

fn Line.pattern(self) -> Pattern {
  [_, name, left, right] = @words else @refuse("an operation and two tags")
  Pattern {
    operation: Operation.from_name(name) else @refuse("an operation that checks tags"),
    left: if left == "*" { none } else { @tag(left) },
    right: if right == "*" { none } else { @tag(right) },
  }
}

fn Line.instruction(self, index: Size, labels: Map<Text, Size>) -> Instruction {
  name = @words.first() else @refuse("an instruction")
  opcode = Opcode.from_name(name) else @refuse("an instruction")
  match (opcode.operands, @words[1..]) {
    (:nothing, []) => Instruction { opcode }
    (:a, [a]) => Instruction { opcode, a: @register(a) }
    (:a_b, [a, b]) => Instruction { opcode, a: @register(a), b: @register(b) }
    (:a_b_c, [a, b, c]) => Instruction { opcode, a: @register(a), b: @register(b), c: @register(c) }
    (:a_b_tag, [a, b, c]) => Instruction { opcode, a: @register(a), b: @register(b), c: @tag(c) }
    (:a_word, [a, text]) => {
      word = @word(text)
      Instruction { opcode, a: @register(a), b: word.tag, immediate: word.payload }
    }
    (:offset, [label]) => Instruction { opcode, immediate: @offset(label, index, labels) }
    (:a_offset, [a, label]) => {
      Instruction { opcode, a: @register(a), immediate: @offset(label, index, labels) }
    }
    else => @refuse("a different number of operands")
  }
}

fn Line.register(self, text: Str) -> Register {
  number = text.strip_prefix("r")?.to_u64() else @refuse("a register from r0 to r15")
  Register.of(number) else @refuse("a register from r0 to r15")
}

fn Line.tag(self, text: Str) -> Tag {
  number = text.to_u64() else @refuse("a tag from 0 to 15")
  Tag.of(number) else @refuse("a tag from 0 to 15")
}

fn Line.word(self, text: Str) -> Word {
  match text.cut(':') {
    (tag, some(payload)) => Word { tag: @tag(tag), payload: @payload(payload) }
    (payload, none) => Word.small(@payload(payload))
  }
}

fn Line.payload(self, text: Str) -> i32 {
  number = text.to_int() else @refuse("a signed 32-bit number")
  i32.of(number) else @refuse("a signed 32-bit number")
}

fn Line.offset(self, label: Str, index: Size, labels: Map<Text, Size>) -> i32 {
  target = labels.get(label) else @refuse("a label in the same program or handler")
  i32.of(target - index) else @refuse("a nearer label")
}

fn Line.refuse(self, expected: Str) -> never { fail SyntaxError { line: @number, expected } }
