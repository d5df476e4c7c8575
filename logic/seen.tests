import ./model { Model }
import ./partition { Partition }

test "without listeners, only states that are smaller than the frontier's are kept" {
  start = State.new(3)
  two = start.keeping([true, true, false])
  one = start.keeping([true, false, false])
  var seen = Seen.new(start)
  expect seen.kept.is_empty() and not seen.is_new(start, from: start)
  expect seen.is_new(two, from: start)

  seen.add(two)
  seen.add(one)
  seen.forget_larger_than(max_size_after(two))
  expect seen.kept == Set.of([one]) and seen.count == 2
  expect not seen.is_new(two, from: two) and not seen.is_new(one, from: two)
}

test "with a listener, a state of the same size may be new, so the start is kept" {
  var model = Model.new(2), start = State.new(2)
  model.add_agent("Ann", Partition.of([0, 0]))
  start.add_listener(model, "Ann")
  seen = Seen.new(start)
  expect seen.kept == Set.of([start]) and not seen.is_new(start, from: start)
  expect seen.is_new(start.hearing(["Ann"], [0, 1]), from: start)
}
