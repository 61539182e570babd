// Generates longer programs than agreement.tests does, which keep running, and which are full of
// what the engine rewrites: constants, copies, chains of results, and comparisons before jumps.
import random { Rng }
import tagged { Options }
import ./agreement { Sample, any_word, compare, pick }

const raw: List<Text> = """
    raw_add raw_subtract raw_multiply raw_multiply_high raw_and raw_or raw_xor raw_shift_left
    raw_shift_right raw_less raw_below raw_equal
    """.words()
  .map(name => "{name}")

const checked: List<Text> = tagged.Operation.all.map(operation => "{operation.name}")

// Only the first five sorts of statement leave a handler a leaf.
fn any_statements(edit rng: Rng, count: Int, sorts: Int) -> Text {
  registers = 3 + rng.below(14)
  var source = "", a = "r0"
  for number in 0..count {
    b = if rng.below(2) == 0 { copy a } else { "r{rng.below(registers)}" }
    c = if rng.below(4) == 0 { copy a } else { "r{rng.below(registers)}" }
    a = "r{rng.below(registers)}"
    label = "at_{rng.below(count + 1)}"
    jump = "{pick(edit rng, ["jump_if", "jump_unless"])} {a}, {label}"
    field = pick(edit rng, ["get_field", "set_field"])
    statement = match rng.below(sorts) {
      0 => "constant {a}, {any_word(edit rng)}"
      1 => "{pick(edit rng, ["move", "move", "tag_of"])} {a}, {b}"
      2 => "retag {a}, {b}, {rng.below(3)}"
      3..=4 => "{pick(edit rng, raw)} {a}, {b}, {c}"
      5..=7 => "{pick(edit rng, checked)} {a}, {b}, {c}"
      8 => "{pick(edit rng, ["less", "equal"])} {a}, {b}, {c}\n{jump}"
      9 => if rng.below(4) == 0 { "jump {label}" } else { jump }
      10 => "constant {c}, {rng.below(4)}\nnew_record {a}, {c}"
      11 => "{field} {a}, {b}, {c}\n{field} {c}, {b}, r15"
      else => "output {b}"
    }

    source.add("at_{number}:\n{statement}\n")
  }

  source + "at_{count}:\n"
}

fn any_loop(edit rng: Rng, preamble: Str) -> Sample {
  var source = "{preamble}{any_statements(edit rng, 1 + rng.below(40), 13)}jump at_0\n"
  for operation in checked {
    for tags in ["0 0", "2 *", "* *"] {
      sorts = if rng.below(2) == 0 { 5 } else { 13 }
      body = any_statements(edit rng, rng.below(7), sorts)
      source.add("handler {operation} {tags}\n{body}resume r{rng.below(4)}\n")
    }
  }

  tagged.Assembly { program, handlers } = tagged.assemble(source)
  arguments = List.filled_by(rng.below(17), _ => any_word(edit rng))
  options = Options { dispatch_cycles: u16(rng.below(4)), max_cycles: rng.below(1500) }
  Sample { program, handlers, arguments, options }
}

test "loops run as the model does, up to any cycle" (seed: u64) {
  var rng = random.new(seed)
  _ = compare(any_loop(edit rng, ""))
}

test "loops with more constants than the engine has slots run as the model does" (seed: u64) {
  var rng = random.new(seed)
  _ = compare(any_loop(edit rng, List.filled_by(250, n => "constant r1, 3:{n}\n").join("")))
}
