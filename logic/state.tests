// Ann can't tell apart versions 0 and 2, or versions 1, 3 and 4.
fn five_versions() -> Model {
  var model = Model.new(5)
  model.add_agent("Ann", Partition.of([7, 8, 7, 8, 8]))
  model
}

test "a listener's groups start as what it observes, and lose the versions that are removed" {
  model = five_versions()
  var state = State.new(5)
  state.add_listener(model, "Ann")
  expect state.groups_of(model, "Ann").labels == [0, 1, 0, 1, 1]

  left = state.keeping([false, true, true, false, true])
  expect left.versions == [1, 2, 4] and left.groups_of(model, "Ann").labels == [0, 1, 0]
}

test "states with the same versions and groups are equal, however they were reached" {
  model = five_versions()
  truths = [false, true, true, true, false]
  var early = State.new(5), late = State.new(5).keeping(truths)
  early.add_listener(model, "Ann")
  late.add_listener(model, "Ann")
  late.add_listener(model, "Ann")
  expect early.keeping(truths) == late
}
