import ./way_model { SmallWay, slow_longest_between_starts, sync }

expect longest_between_starts(sync(2, 14)) == 120
expect longest_between_starts(sync(5, 5, wait: 60)) == 100

test "the longest time between starts is the one that a walk through the minutes finds" (
  small: SmallWay,
) {
  expect longest_between_starts(small.way()) == slow_longest_between_starts(small.way())
}
