fn needing(needs: List<Position>) -> Statement { Statement { sql: "SELECT 1", needs } }

test "a statement can only need earlier ones" {
  expect Script([needing([]), needing([0]), needing([1, 0, 1])]).size() == 3
  expect Script([needing([0])]) fails :need_not_earlier(0)
  expect Script([needing([]), needing([2]), needing([])]) fails :need_not_earlier(1)
  expect Script([needing([]), needing([0, 7])]) fails :need_not_earlier(1)
}

test "a script has 1 to 20,000 statements" {
  expect Script([]) fails :empty
  expect Script(List.filled(20_000, needing([]))).size() == 20_000
  expect Script(List.filled(20_001, needing([]))) fails :too_many_statements
}

test "a script has at most 200,000 needs" {
  expect Script([needing([]), needing(List.filled(200_000, 0))]).size() == 2
  expect Script([needing([]), needing(List.filled(200_001, 0))]) fails :too_many_needs
}

// Statement 2 needs 0, 3 needs 2, and 4 needs 1 and 3.
fn chained() -> Script {
  Script([needing([]), needing([]), needing([0]), needing([2]), needing([1, 3]), needing([])])
}

test "removing a chunk also removes what needs it, however indirectly" {
  script = chained()
  expect script.without(script.whole(), 0, 1).positions == [1, 5]
  expect script.without(script.whole(), 1, 2).positions == [0, 2, 3, 5]
  expect script.without(script.whole(), 4, 6).positions == [0, 1, 2, 3]
  expect script.without(script.whole(), 0, 6).positions == []
}

test "a chunk is counted in what's left, and not in the whole script" {
  script = chained()
  left = script.without(script.whole(), 1, 2)
  expect script.without(left, 2, 3).positions == [0, 2, 5]
}

test "a selection's lines keep their original positions" {
  script = Script([Statement { sql: "a" }, Statement { sql: "b" }, Statement { sql: "c" }])
  lines = script.lines(script.without(script.whole(), 1, 2))
  expect lines == [Line { position: 0, sql: "a" }, Line { position: 2, sql: "c" }]
}
