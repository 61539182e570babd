// The table that chooses a handler. Wildcards are resolved when it's built, so choosing takes one
// lookup however many handlers there are.
import ./instruction { Operation }
import ./word { Tag, record_tag, small_tag, tag_count }

must not panic

// An operation, and the tags of its two operands.
pub data Pair { operation: Operation, left: Tag, right: Tag }

Pair is Shown {
  fn text(self) -> Text { "{@operation.name} {@left} {@right}" }
}

pub const pair_count = 8 * tag_count * tag_count

pub type PairIndex = Int where 0 <= it < pair_count

pub fn index_of(pair: Pair) -> PairIndex {
  (Int(pair.operation) * tag_count + pair.left) * tag_count + pair.right
}

pub fn pair_at(index: PairIndex) -> Pair {
  claim index_of(result) == index

  Pair {
    operation: Operation.all[index / (tag_count * tag_count)],
    left: u8(index / tag_count % tag_count),
    right: u8(index % tag_count),
  }
}

// The only pair with which an operation can finish directly.
pub fn direct_pair(operation: Operation) -> Pair {
  left = if operation is :get_field | :set_field { record_tag } else { small_tag }
  Pair { operation, left, right: small_tag }
}

// The pairs that a handler is for. A tag that's none is a wildcard.
pub data Pattern { operation: Operation, left: Tag?, right: Tag? }

pub type HandlerTable { starts: List<Size?> } where starts.size == pair_count

// Each entry says where in the code its pattern's handler starts.
pub fn HandlerTable.new(entries: Map<Pattern, Size>) -> HandlerTable {
  claim every pair: Pair { result.select(pair) == best_entry(entries, pair) }

  HandlerTable { starts: List.filled_by(pair_count, index => best_entry(entries, pair_at(index))) }
}

// Returns where the pair's handler starts, if it has one.
pub fn HandlerTable.select(self, pair: Pair) -> Size? { @starts[index_of(pair)] }

// A trial entry takes the place of the shared one with the same pattern, and of no other. So a
// trial wildcard never wins over a more specific shared entry.
pub fn with_overrides(
  take shared: Map<Pattern, Size>,
  trial: Map<Pattern, Size>,
) -> Map<Pattern, Size> {
  claim every pattern: Pattern {
    result.get(pattern) == (trial.get(pattern) else (old shared).get(pattern))
  }

  for pattern, start in trial { shared[pattern] = start }
  shared
}

pub fn best_entry(entries: Map<Pattern, Size>, pair: Pair) -> Size? {
  // A handler is missing exactly when no entry matches.
  claim (result is none) == every pattern, _ in entries { not matches(pattern, pair) }

  // The entry that's chosen is the most specific of those that match.
  claim every pattern, start in entries {
    if matches(pattern, pair) and every other, _ in entries {
      not matches(other, pair) or specificity(other) <= specificity(pattern)
    } {
      result == start
    }
  }

  Pair { operation, left, right } = pair
  entries.get(Pattern { operation, left, right })
    else entries.get(Pattern { operation, left, right: none })
    else entries.get(Pattern { operation, left: none, right })
    else entries.get(Pattern { operation, left: none, right: none })
}

spec fn matches(pattern: Pattern, pair: Pair) -> Bool {
  pattern.operation == pair.operation
    and (pattern.left is none or pattern.left == pair.left)
    and (pattern.right is none or pattern.right == pair.right)
}

spec fn specificity(pattern: Pattern) -> Int {
  2 * Int(pattern.left is not none) + Int(pattern.right is not none)
}
