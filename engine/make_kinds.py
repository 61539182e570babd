#!/usr/bin/env python3
"""Prints kinds.stet. After a change here, run `python3 engine/make_kinds.py > engine/kinds.stet`.

A kind is a series of steps, and its name joins theirs with `_then_`. A step that's `chained_` takes
its first operand from the latest result. fusion.stet finds kinds by those names, and needs each
kind's first steps to be a kind too.
"""
from itertools import product

CHECKED = "add subtract multiply divide less equal get_field set_field".split()
UNCHECKED = """raw_add raw_subtract raw_multiply raw_multiply_high raw_divide raw_and raw_or raw_xor
    raw_shift_left raw_shift_right raw_less raw_below raw_equal move tag_of retag new_record output
    jump_if jump_unless resume""".split()
OPCODES = CHECKED + UNCHECKED + ["constant", "jump", "halt", "abort"]
COMPARING_JUMPS = "jump_if_less jump_unless_less jump_if_equal jump_unless_equal".split()

# Each kind adds to the time that a caller's build takes, and those with fields add the most. So
# only the commonest steps are paired.
ARITHMETIC = "add subtract multiply raw_add raw_multiply raw_and raw_xor raw_shift_right".split()
LEAF_ENDINGS = "raw_add raw_subtract raw_multiply raw_and raw_xor raw_less raw_equal retag".split()
RAW_COMPARISONS = ["raw_less", "raw_below", "raw_equal"]
FIELDS = ["get_field", "set_field"]
TWICE = ["get_field_twice", "set_field_twice"]


def chained(steps):
    return [f"chained_{step}" for step in steps]


def either(steps):
    return steps + chained(steps)


KINDS = [
    *product(OPCODES + chained(CHECKED + UNCHECKED) + either(COMPARING_JUMPS + TWICE + ["end_leaf"])),
    *product(either(LEAF_ENDINGS), ["chained_end_leaf"]),
    *product(either(ARITHMETIC), either(ARITHMETIC)),
    *product(either(ARITHMETIC) + FIELDS, ["jump"] + either(["jump_if", "jump_unless"])),
    *product(["add", "subtract", "get_field"], either(COMPARING_JUMPS)),
    *product(["get_field"], chained(ARITHMETIC)),
    *product(FIELDS, FIELDS + ["add"]),
    *product(["add", "subtract", "raw_and"], FIELDS),
    *product(either(["retag"]), chained(["get_field", "get_field_twice", "resume"])),
    *product(["new_record"], chained(["set_field", "set_field_twice"])),
    *product(either(RAW_COMPARISONS), chained(["jump_if", "jump_unless"])),
    *product(["move"], ["move", "add", "subtract", "jump"]),
    *product(either(["raw_multiply"]), ["raw_multiply_high"]),
    *product(either(["raw_add"]), ["chained_raw_below"]),
]


def call(step):
    name = step.removeprefix("chained_")
    operand = "@left(state)" if name == step else "@last"
    if name in ("halt", "abort"):
        return "false"
    if name == "constant":
        return "@constant(edit state)"
    if name == "jump":
        return "@jump_if(true, state)"
    if name in ("jump_if", "jump_unless"):
        return f"@jump_if({operand} {'!=' if name == 'jump_if' else '=='} 0, state)"
    if name in COMPARING_JUMPS:
        _, sense, comparison = name.split("_")
        wanted = "true" if sense == "if" else "false"
        return f"@jump_if_{comparison}({operand}, {wanted}, edit counts, state)"
    if name == "resume":
        return f"@resume({operand}, counts, edit state)"
    if name in CHECKED + TWICE:
        return f"@{name}({operand}, edit counts, edit state)"
    return f"@{name}({operand}, edit state)"


def arm(steps):
    head, calls = f"    :{'_then_'.join(steps)} =>", [call(step) for step in steps]
    body = " and ".join(calls)
    layouts = [f"{head} {body}", f"{head}\n      {body}", f"{head} " + "\n      and ".join(calls)]
    fitting = [text for text in layouts if max(map(len, text.splitlines())) <= 100]
    return fitting[0] if fitting else f"{head}\n      " + "\n        and ".join(calls)


def lines(items):
    return "\n".join(items)


print(f"""\
// Generated by make_kinds.py. Edit that, and not this.

part of cursor

pub type Kind =
{lines(f"  | {'_then_'.join(steps)}" for steps in KINDS)}

// Runs all the ops that the next one's kind covers, as far as the first step that returns false.
pub inline fn Cursor.perform_kind(
  edit self,
  kind: Kind,
  edit counts: Counts,
  edit state: State,
) -> Bool {{
  require @next + longest_kind <= @code.ops.size

  match kind {{
{lines(arm(steps) for steps in KINDS)}
  }}
}}

// Runs the next op alone.
pub fn Cursor.perform_one(edit self, edit counts: Counts, edit state: State) -> Bool {{
  match @op().opcode {{
{lines(arm([opcode]) for opcode in OPCODES)}
  }}
}}""")
