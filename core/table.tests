const exact = Pattern { operation: :add, left: 2, right: 3 }
const by_left = Pattern { operation: :add, left: 2, right: none }
const by_right = Pattern { operation: :add, left: none, right: 3 }
const catch_all = Pattern { operation: :add, left: none, right: none }

test "the most specific entry wins, in whichever order they're given" {
  entries: List<(Pattern, Size)> = [(exact, 10), (by_left, 20), (by_right, 30), (catch_all, 40)]
  table = HandlerTable.new(Map.of_pairs(each(entries, entries.reversed())))
  expect table.select(Pair { operation: :add, left: 2, right: 3 }) == 10
  expect table.select(Pair { operation: :add, left: 2, right: 15 }) == 20
  expect table.select(Pair { operation: :add, left: 15, right: 3 }) == 30
  expect table.select(Pair { operation: :add, left: 3, right: 2 }) == 40
}

test "naming the left tag beats naming the right one" {
  table = HandlerTable.new(Map.of_pairs([(by_right, 30), (by_left, 20)]))
  expect table.select(Pair { operation: :add, left: 2, right: 3 }) == 20
}

test "a pair that no entry matches has no handler" {
  table = HandlerTable.new(Map.of_pairs([(exact, 10)]))
  expect table.select(Pair { operation: :add, left: 3, right: 2 }) is none
  expect table.select(Pair { operation: :subtract, left: 2, right: 3 }) is none
}

test "each pair has an index of its own" (pair: Pair) { expect pair_at(index_of(pair)) == pair }
