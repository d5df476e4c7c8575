// Holds calls to the memory that README.md says they take.

import knows { Situation, Statement }
import tasks

const world_count = 20_000

fn pairs() -> Situation<Int> {
  var numbers = Situation<Int>.new(List.filled_by(world_count, n => n), actual: 0)
  numbers.add_agent("Ann", n => n / 2)
  numbers.add_fact("small", n => n < 100)
  numbers
}

fn known(depth: Int, take statement: Statement) -> Statement {
  var nested = statement
  for _ in 0..depth { nested = :knows("Ann", nested) }

  nested
}

// Announcing any of these takes about 8 bytes a world too.
fn expect_true_within(bytes_per_world: Int, question: Statement) {
  numbers = pairs()
  limits = tasks.Limits { memory: bytes_per_world * world_count }
  expect tasks.isolated(limits, () => numbers.ask(question).is_true)
}

test "a question of four levels keeps no tables, however many parts it has" {
  outer = each(0..=4)
  parts = List.filled(100, known(4 - outer, :fact("small")))
  expect_true_within(8, known(outer, :all(parts)))
}

test "a deeper one keeps a byte a world for each level" {
  expect_true_within(8 + 100, known(100, :fact("small")))
}

test "a list of many deep parts keeps tables for no more than two of them" {
  expect_true_within(8 + 2 * 10, known(2, :all(List.filled(50, known(10, :fact("small"))))))
}
