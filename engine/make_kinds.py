#!/usr/bin/env python3
"""Prints kinds.stet. After a change here, run `python3 engine/make_kinds.py > engine/kinds.stet`.

A kind is one step or two, and its name joins theirs with `_then_`. A step that's `chained_` takes its
first operand from the latest result. The first kinds are the opcodes, in their order.
"""
from itertools import product

CHECKED = "add subtract multiply divide less equal get_field set_field".split()
UNCHECKED = """raw_add raw_subtract raw_multiply raw_multiply_high raw_divide raw_and raw_or raw_xor
    raw_shift_left raw_shift_right raw_less raw_below raw_equal move tag_of retag new_record output
    jump_if jump_unless resume""".split()
OPCODES = CHECKED + UNCHECKED[:13] + """constant move tag_of retag new_record output jump jump_if
    jump_unless halt abort resume""".split()
COMPARING_JUMPS = "jump_if_less jump_unless_less jump_if_equal jump_unless_equal".split()

# Each kind adds to the time that a caller's build takes, and those with fields add the most. So
# only the commonest steps are paired.
ARITHMETIC = "add subtract multiply raw_add raw_multiply raw_and raw_xor raw_shift_right".split()
LEAF_ENDINGS = "raw_add raw_subtract raw_multiply raw_and raw_xor raw_less raw_equal retag".split()
RAW_COMPARISONS = ["raw_less", "raw_below", "raw_equal"]
FIELDS = ["get_field", "set_field"]
TWICE = ["get_field_twice", "set_field_twice"]


def chained(steps):
    return [f"chained_{step}" for step in steps]


def either(steps):
    return steps + chained(steps)


STEPS = OPCODES + chained(CHECKED + UNCHECKED) + either(COMPARING_JUMPS + TWICE + ["end_leaf"])
KINDS = [
    *product(STEPS),
    *product(either(LEAF_ENDINGS), ["chained_end_leaf"]),
    *product(either(ARITHMETIC), either(ARITHMETIC)),
    *product(either(ARITHMETIC) + FIELDS, ["jump"] + either(["jump_if", "jump_unless"])),
    *product(["add", "subtract", "get_field"], either(COMPARING_JUMPS)),
    *product(["get_field"], chained(ARITHMETIC)),
    *product(FIELDS, FIELDS + ["add"]),
    *product(["add", "subtract", "raw_and"], FIELDS),
    *product(either(["retag"]), chained(["get_field", "get_field_twice", "resume"])),
    *product(["new_record"], chained(["set_field", "set_field_twice"])),
    *product(either(RAW_COMPARISONS), chained(["jump_if", "jump_unless"])),
    *product(["move"], ["move", "add", "subtract", "jump"]),
    *product(either(["raw_multiply"]), ["raw_multiply_high"]),
    *product(either(["raw_add"]), ["chained_raw_below"]),
]


def call(step):
    name = step.removeprefix("chained_")
    operand = "@left(state)" if name == step else "@last"
    if name in ("halt", "abort"):
        return "false"
    if name == "constant":
        return "@constant(edit state)"
    if name == "jump":
        return "@jump_if(true, state)"
    if name in ("jump_if", "jump_unless"):
        return f"@jump_if({operand} {'!=' if name == 'jump_if' else '=='} 0, state)"
    if name in COMPARING_JUMPS:
        _, sense, comparison = name.split("_")
        wanted = "true" if sense == "if" else "false"
        return f"@jump_if_{comparison}({operand}, {wanted}, edit counts, state)"
    if name == "resume":
        return f"@resume({operand}, counts, edit state)"
    if name in CHECKED + TWICE:
        return f"@{name}({operand}, edit counts, edit state)"
    return f"@{name}({operand}, edit state)"


def first_to_fit(*layouts):
    return next(text for text in layouts if max(map(len, text.splitlines())) <= 100)


def arm(name, calls):
    head, body = f"    :{name} =>", " and ".join(calls)
    return first_to_fit(
        f"{head} {body}",
        f"{head}\n      {body}",
        f"{head} " + "\n      and ".join(calls),
        f"{head} {{\n      " + "\n        and ".join(calls) + "\n    }",
    )


def kind_arm(steps):
    calls = [f"@take_{step}(turn, edit counts, edit state)" for step in steps]
    return arm("_then_".join(steps), calls)


def method(step):
    """One step, with a claim that's brief enough to use in hundreds of kinds."""
    leads = any(steps[1:] and steps[0] == step for steps in KINDS)
    return f"""
inline fn Cursor.take_{step}(
  edit self,
  turn: ProofOnly<Turn>,
  edit counts: Counts,
  edit state: State,
) -> Bool {{
  proved require @may_take(:{step}, turn, counts, state)
  claim never panics
  claim terminates
  claim {"@has_led(old @next, " if leads else "@has_ended("}turn, result, counts, state)

  proof is_taking(self, :{step}, turn, counts, state)
  {call(step)}
}}"""


def step_row(step):
    name = opcode = step.removeprefix("chained_")
    form = "single"
    if name in COMPARING_JUMPS:
        jump, opcode = name.rsplit("_", 1)
        form = f"before_{jump}"
    elif name in TWICE:
        opcode, form = name.removesuffix("_twice"), "twice"
    elif name == "end_leaf":
        opcode, form = "resume", "leaf_end"
    return [step, f":{opcode}", f":{form}", "false" if name == step else "true"]


def kind_row(steps):
    return ["_then_".join(steps), f":{steps[0]}", f":{steps[1]}" if steps[1:] else "none"]


def table(head, rows):
    """Lines up the columns as `stet fmt` does, which lets a much longer cell stick out."""
    names, *columns = zip(head, *([f"  {name}", *cells] for name, *cells in rows))
    texts = list(names)
    for column in columns:
        width = max(len(text) for text in texts if len(text) <= min(map(len, texts)) + 40)
        texts = [f"{text:{width}} | {cell}" for text, cell in zip(texts, column)]
    return lines([f"{texts[0]} {{", *texts[1:], "}"])


def lines(items):
    return "\n".join(items)


print(f"""\
// Generated by make_kinds.py. Edit that, and not this.

part of cursor

{table(["pub table Step", "opcode: Opcode", "form: Form", "is_chained: Bool"], map(step_row, STEPS))}

{table(["pub table Kind", "first: Step", "second: Step?"], map(kind_row, KINDS))}

// Runs all the ops that the next one's kind covers, as far as the first step that returns false.
pub inline fn Cursor.perform_kind(
  edit self,
  kind: Kind,
  edit counts: Counts,
  edit state: State,
) -> Bool {{
  require @next + longest_kind <= @code.ops.size

  proved require @is_ready(state) and counts == @shadow.counts and kind == @op().kind
  proved require not @shadow.is_walking and @slack() >= 0
  claim never panics
  claim terminates
  claim @has_sprinted(old self, result, state) and counts == @shadow.counts

  turn: ProofOnly<Turn> = proof_only(Turn {{ start: @shadow, op: @next, second: kind.second }})
  proof starts_a_turn(self, turn, counts, state)
  goes_on = match kind {{
{lines(map(kind_arm, KINDS))}
  }}

  proof ends_a_turn(old self, self, turn, goes_on, counts, state)
  goes_on
}}
{lines(map(method, STEPS))}

// Runs the next op alone.
pub fn Cursor.perform_one(edit self, edit counts: Counts, edit state: State) -> Bool {{
  proved require @is_ready(state) and counts == @shadow.counts
  proved require @shadow.is_walking and @has_cycles()
  claim never panics
  claim terminates
  claim @has_walked(old self, result, state) and counts == @shadow.counts

  proof if @op().opcode is :halt | :abort {{ is_at_an_ending(self, state) }}
  match @op().opcode {{
{lines(arm(opcode, [call(opcode)]) for opcode in OPCODES)}
  }}
}}""")
