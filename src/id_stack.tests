test "an id is kept once, and can be added again after it's dropped" {
  var stack = IdStack(4)
  for id in [2, 0, 2, 3] { stack.add(id) }
  expect stack.ids == [2, 0, 3] and stack.has(3) and not stack.has(1)

  stack.truncate(1)
  expect stack.has(2) and not stack.has(0)

  stack.add(3)
  expect stack.ids == [2, 3]
}
