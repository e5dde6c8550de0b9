test "a name that's used again is numbered" {
  expect choose(["a", "b", "a", "a", "a 2"], []) == ["a", "b", "a 2", "a 3", "a 2 2"]
}

test "a heading keeps out of the way of literal text" {
  expect choose(["a", "b"], ["<<a>>", "x <y <a 2>"]) == ["a 3", "b"]
  expect choose(["a"], ["a", "<a", "a>", "< a>", "<A>", "<b>a>"]) == ["a"]
}
