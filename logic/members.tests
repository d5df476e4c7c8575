test "a group's members are listed, last first, by their positions among the remaining versions" {
  members = Members.new(Partition.of([7, 8, 7, 7, 9]).among([1, 2, 3, 4]))
  expect members.alike(0) == [0]
  expect members.alike(1) == [2, 1] and members.alike(2) == [2, 1]
}
