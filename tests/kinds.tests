// Writes a program for each of the engine's kinds, and compares its runs with the model's.
import random { Rng }
import tagged { Options, Word }
import ../core/image { Image }
import ../core/instruction { Opcode }
import ../engine/code { Code }
import ../engine/cursor { Kind }
import ./agreement { Sample, any_word, compare, pick }

fn program_for(kind: Kind) -> Text {
  // The handlers show their operands, and don't answer as the instruction itself could.
  var handlers = "handler less 1 *\nresume r1\n"
  for operation in tagged.Operation.all {
    handlers.add("handler {operation.name} * *\noutput r0\noutput r2\nresume r1\n")
  }

  if kind.name.ends_with("resume") or kind.name.ends_with("end_leaf") {
    return """
      retag r1, r1, 9
      set_field r0, r1, r2
      abort r0
      {handlers}
      handler set_field 9 *
      {if kind.name.ends_with("resume") { "output r2" } else { "" }}
      {lines_for_kind(kind, "raw_or r15, r0, r0")}
      """
  }

  // The first jump is never taken, but it keeps moves and constants from being left out.
  """
    jump_if r12, away
    constant r15, 3
    new_record r14, r15
    new_record r14, r15
    {lines_for_kind(kind, "less r15, r14, r13")}
    output r1
    away:
    {List.filled_by(12, register => "output r{register}\n").join("")}
    abort r0
    {handlers}
    """
}

// If the kind is chained, the lead comes first, and puts the latest result in r15.
fn lines_for_kind(kind: Kind, lead: Str) -> Text {
  var lines: Text = if kind.name.starts_with("chained_") { lead } else { "" }, latest = "r15"
  for number, step in kind.name.split_text("_then_").list() {
    (a, b, c) = ("r{3 * number}", "r{3 * number + 1}", "r{3 * number + 2}")
    first = if step.starts_with("chained_") { latest } else { b }
    lines.add(
      "\n" + lines_for(step.trim_prefix("chained_").replace("end_leaf", "resume"), a, first, c)
    )
    latest = a
  }

  lines
}

fn lines_for(step: Str, a: Str, b: Str, c: Str) -> Text {
  if step.strip_suffix("_twice") is some(once) {
    return "{once} {a}, {b}, {c}\n{once} r10, {b}, r11"
  }

  opcode = Opcode.from_name(step) else {
    (jump, comparison) = step.cut_last('_')
    return "{comparison else ""} r12, {b}, {c}\n{jump} r12, away"
  }

  match opcode.operands {
    :nothing => "{step}"
    :a => "{step} {b}"
    :a_b => "{step} {a}, {b}"
    :a_b_c => "{step} {a}, {b}, {c}"
    :a_b_tag => "{step} {a}, {b}, 1"
    :a_word => "{step} {a}, 2:7"
    :offset => "{step} away"
    :a_offset => "{step} {b}, away"
  }
}

// These are mostly words that let a step finish directly.
fn any_operand(edit rng: Rng) -> Word {
  if rng.below(4) == 0 { return any_word(edit rng) }
  Word { tag: pick(edit rng, [u8(0), 0, 1]), payload: i32(rng.below(3)) }
}

test "each kind is chosen for its steps, and runs them as the model does" {
  set_time_limit(120s)

  var rng = random.new(1)
  for kind in Kind.all {
    tagged.Assembly { program, handlers } = tagged.assemble(program_for(kind))
    expect Code.new(Image.new(program, handlers)).ops.map(op => op.kind).has(kind)
    for _ in 0..10 {
      arguments =
        List.filled_by(16, n => if n == 12 { Word.small(0) } else { any_operand(edit rng) })
      _ = compare(Sample { program, handlers, arguments, options: Options {} })
    }
  }
}
