test "children are listed in ascending order, and so are the nodes with no parent" {
  children = Children([2, none, none, 2, 0, 2])
  expect children.of(none) == [1, 2]
  expect children.of(2) == [0, 3, 5]
  expect children.of(0) == [4] and children.of(1) == []
  expect Children([]).of(none) == []
}
