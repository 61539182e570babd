// Turns assembly text into program and handler bytes. README.md describes the syntax.
import ./header { write_header }
import ./instruction { Instruction, Opcode, Operation, Register }
import ./location { Location }
import ./table { Pattern }
import ./word { Tag, Word }

must not panic

pub data Assembly { program: List<u8>, handlers: List<u8> }

// Lines are counted from 1.
pub data SyntaxError { line: Int, expected: Text }

SyntaxError is Shown {
  fn text(self) -> Text { "line {@line}: expected {@expected}" }
}

// The line of each instruction in a text. It's apart from Assembly, which callers build and take
// apart as just its bytes.
pub type SourceLines { program: List<Int> = [], handlers: List<List<Int>> = [] }

// Returns none if the place names no instruction.
pub fn SourceLines.line_of(self, place: Location) -> Int? {
  claim never panics

  routine = if place.handler is some(number) { try @handlers.get(number) } else { @program }
  routine.get(place.instruction)
}

type Line { number: Int, words: List<Str> }

// The program or one handler. Each label has the index of the instruction that follows it.
type Routine { heading: Line?, lines: List<Line> = [], labels: Map<Text, Size> = Map() }

pub fn assemble(source: Str) -> Assembly fails SyntaxError { translate(source.lines()).0 }

pub fn assemble_trial(source: Str) -> List<u8> fails SyntaxError {
  texts = source.lines()

  // Anything above the first handler would belong to a program, which a trial set doesn't have.
  for index, text in texts {
    if without_comment(text).trim().is_empty() { continue }
    line = Line { number: index + 1, words: split_words(text) }
    if line.words is ["handler", ..] { break }
    line.refuse("a `handler` line")
  }

  translate(texts).0.handlers
}

pub fn source_lines(source: Str) -> SourceLines fails SyntaxError {
  translate(source.lines(), may_be_joined: true).1
}

// `lines` drops a byte order mark from the start of a text, but a trial text that's joined to
// another still has its own. It can only be on a line that a trial text may start with. On any
// other it has to stay, since it may be part of a label's name.
fn without_trial_mark(text: Str) -> Str {
  rest = text.strip_prefix("\u{feff}") else return text
  if split_words(rest) is [] | ["handler", ..] { rest } else { text }
}

fn translate(texts: [Str], may_be_joined: Bool = false) -> (Assembly, SourceLines)
    fails SyntaxError {
  var assembly = Assembly { program: [], handlers: [] }, lines = SourceLines {}
  var routine = Routine { heading: none }
  for index, text in texts {
    words = split_words(if may_be_joined { without_trial_mark(text) } else { text })
    line = Line { number: index + 1, words }
    match line.words {
      [] => {}
      ["handler", ..] => {
        routine.write(edit assembly, edit lines)
        routine = Routine { heading: line }
      }
      [word] if word.strip_suffix(":") is some(label) => {
        if routine.labels.has(label) { line.refuse("a label that isn't in use") }
        routine.labels[label] = routine.lines.size
      }
      else => routine.lines.push(line)
    }
  }

  routine.write(edit assembly, edit lines)
  (assembly, lines)
}

fn without_comment(text: Str) -> Str { text.cut(';').0 }

fn split_words(text: Str) -> List<Str> {
  without_comment(text).split(',').list().flat_map(part => part.words().list())
}

fn Routine.write(self, edit assembly: Assembly, edit lines: SourceLines) {
  if @heading is some(heading) {
    count = u32.of(@lines.size) else heading.refuse("a shorter handler")
    write_header(heading.pattern(), count, edit assembly.handlers)
  }

  edit bytes = if @heading is none { assembly.program } else { assembly.handlers }
  for index, line in @lines { line.instruction(index, @labels).write(edit bytes) }

  numbers = @lines.map(line => line.number)
  if @heading is none { lines.program = numbers } else { lines.handlers.push(numbers) }
}

fn Line.pattern(self) -> Pattern {
  [_, name, left, right] = @words else @refuse("an operation and two tags")
  Pattern {
    operation: Operation.from_name(name) else @refuse("an operation that checks tags"),
    left: if left == "*" { none } else { @tag(left) },
    right: if right == "*" { none } else { @tag(right) },
  }
}

fn Line.instruction(self, index: Size, labels: Map<Text, Size>) -> Instruction {
  name = @words.first() else @refuse("an instruction")
  opcode = Opcode.from_name(name) else @refuse("an instruction")
  match (opcode.operands, @words[1..]) {
    (:nothing, []) => Instruction { opcode }
    (:a, [a]) => Instruction { opcode, a: @register(a) }
    (:a_b, [a, b]) => Instruction { opcode, a: @register(a), b: @register(b) }
    (:a_b_c, [a, b, c]) => Instruction { opcode, a: @register(a), b: @register(b), c: @register(c) }
    (:a_b_tag, [a, b, c]) => Instruction { opcode, a: @register(a), b: @register(b), c: @tag(c) }
    (:a_word, [a, text]) => {
      word = @word(text)
      Instruction { opcode, a: @register(a), b: word.tag, immediate: word.payload }
    }
    (:offset, [label]) => Instruction { opcode, immediate: @offset(label, index, labels) }
    (:a_offset, [a, label]) => {
      Instruction { opcode, a: @register(a), immediate: @offset(label, index, labels) }
    }
    else => @refuse("a different number of operands")
  }
}

fn Line.register(self, text: Str) -> Register {
  number = text.strip_prefix("r")?.to_u64() else @refuse("a register from r0 to r15")
  Register.of(number) else @refuse("a register from r0 to r15")
}

fn Line.tag(self, text: Str) -> Tag {
  number = text.to_u64() else @refuse("a tag from 0 to 15")
  Tag.of(number) else @refuse("a tag from 0 to 15")
}

fn Line.word(self, text: Str) -> Word {
  match text.cut(':') {
    (tag, some(payload)) => Word { tag: @tag(tag), payload: @payload(payload) }
    (payload, none) => Word.small(@payload(payload))
  }
}

fn Line.payload(self, text: Str) -> i32 {
  number = text.to_int() else @refuse("a signed 32-bit number")
  i32.of(number) else @refuse("a signed 32-bit number")
}

fn Line.offset(self, label: Str, index: Size, labels: Map<Text, Size>) -> i32 {
  target = labels.get(label) else @refuse("a label in the same program or handler")
  i32.of(target - index) else @refuse("a nearer label")
}

fn Line.refuse(self, expected: Str) -> never { fail SyntaxError { line: @number, expected } }
