// Untrusted code can make as many trees as it likes, and try each one's handle on the host's.
test "a mark is too wide to be hit by making trees until one matches" {
  Random.below.answer_next(7)
  Random.below.answer_next(9)
  expect Volume.new(:stay_inside).brand == Brand { high: 7, low: 9 }
  expect Random.below.calls.map(call => call.args.n) == [Int.max_value(), Int.max_value()]
}
