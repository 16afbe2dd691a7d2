fn needing(needs: List<Position>) -> Statement { Statement { sql: "SELECT 1", needs } }

test "a statement can only need earlier ones" {
  expect Script([needing([]), needing([0]), needing([1, 0, 1])]).size() == 3
  expect Script([needing([0])]) fails :need_not_earlier(0)
  expect Script([needing([]), needing([2]), needing([])]) fails :need_not_earlier(1)
  expect Script([needing([]), needing([0, 7])]) fails :need_not_earlier(1)
}

test "a script has 1 to 20,000 statements" {
  expect Script([]) fails :empty
  expect Script(List.filled(20_000, needing([]))).size() == 20_000
  expect Script(List.filled(20_001, needing([]))) fails :too_many_statements
}

test "a script has at most 200,000 needs" {
  expect Script([needing([]), needing(List.filled(200_000, 0))]).size() == 2
  expect Script([needing([]), needing(List.filled(200_001, 0))]) fails :too_many_needs
}
