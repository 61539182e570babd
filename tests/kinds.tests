// Writes a program for each of the engine's kinds, and compares its runs with the model's.
import random { Rng }
import tagged { Options, Word }
import ../core/image { Image }
import ../core/instruction { Opcode }
import ../engine/code { Code }
import ../engine/cursor { Kind }
import ./agreement { Trial, any_word, compare, pick }

// Its handlers show their operands, and don't answer as the instruction itself could.
fn program_for(kind: Kind) -> Text {
  // The first jump is never taken, but it keeps moves and constants from being left out.
  var source = "jump_if r12, away\nconstant r15, 3\nnew_record r14, r15\nnew_record r14, r15\n"
  var latest = "r15"
  if kind.name.starts_with("chained_") { source.add("less r15, r14, r13\n") }

  for number, step in kind.name.split_text("_then_").list() {
    (own, b, c) = ("r{3 * number}", "r{3 * number + 1}", "r{3 * number + 2}")
    first = if step.starts_with("chained_") { latest } else { b }
    source.add(lines_for(step.trim_prefix("chained_"), own, first, c) + "\n")
    latest = own
  }

  source.add("output r1\naway:\n")
  for register in 0..12 { source.add("output r{register}\n") }
  source.add("abort r0\nhandler less 1 *\nresume r1\n")
  for operation in tagged.Operation.all {
    source.add("handler {operation.name} * *\noutput r0\noutput r2\nresume r1\n")
  }

  source
}

fn lines_for(step: Str, a: Str, b: Str, c: Str) -> Text {
  opcode = Opcode.from_name(step) else {
    (jump, comparison) = step.cut_last('_')
    return "{comparison else ""} r12, {b}, {c}\n{jump} r12, away"
  }

  match opcode.operands {
    :nothing => "{step}"
    :a => "{step} {b}"
    :a_b => "{step} {a}, {b}"
    :a_b_c => "{step} {a}, {b}, {c}"
    :a_b_tag => "{step} {a}, {b}, 1"
    :a_word => "{step} {a}, 2:7"
    :offset => "{step} away"
    :a_offset => "{step} {b}, away"
  }
}

// These are mostly words that let a step finish directly.
fn any_operand(edit rng: Rng) -> Word {
  if rng.below(4) == 0 { return any_word(edit rng) }
  Word { tag: pick(edit rng, [u8(0), 0, 1]), payload: i32(rng.below(3)) }
}

test "each kind is chosen for its steps, and runs them as the model does" {
  set_time_limit(120s)

  // Only handlers resume, so other tests cover that.
  var rng = random.new(1)
  for kind in Kind.all.filter(kind => not kind.name.contains("resume")) {
    tagged.Assembly { program, handlers } = tagged.assemble(program_for(kind))
    expect Code.new(Image.new(program, handlers)).ops.map(op => op.kind).has(kind)
    for _ in 0..10 {
      arguments =
        List.filled_by(16, n => if n == 12 { Word.small(0) } else { any_operand(edit rng) })
      _ = compare(Trial { program, handlers, arguments, options: Options {} })
    }
  }
}
