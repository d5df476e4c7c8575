// Holds calls to the memory that README.md says they take.

import knows { GaveUp, Offer, Situation, Statement }
import random
import tasks
import ./model {
  agents, digit, game_of, random_goal, random_name, random_offer, random_offers, random_statement,
  random_worlds, situation_of,
}
import ./samples { numbers_below, search_bytes_by_rule }

const world_count = 20_000

fn pairs() -> Situation<Int> {
  var numbers = numbers_below(world_count, actual: 0)
  numbers.add_agent("Ann", n => n / 2)
  numbers.add_fact("small", n => n < 100)
  numbers
}

fn known(depth: Int, take statement: Statement) -> Statement {
  var nested = statement
  for _ in 0..depth { nested = :knows("Ann", nested) }

  nested
}

// Announcing any of these takes about 8 bytes a world too.
fn expect_true_within(bytes_per_world: Int, question: Statement) {
  numbers = pairs()
  limits = tasks.Limits { memory: bytes_per_world * world_count }
  expect tasks.isolated(limits, () => numbers.ask(question).is_true)
}

test "a question of four levels keeps no tables, however many parts it has" {
  outer = each(0..=4)
  parts = List.filled(100, known(4 - outer, :fact("small")))
  expect_true_within(8, known(outer, :all(parts)))
}

test "a deeper one keeps a byte a world for each level" {
  expect_true_within(8 + 100, known(100, :fact("small")))
}

test "a list of many deep parts keeps tables for no more than two of them" {
  expect_true_within(8 + 2 * 10, known(2, :all(List.filled(50, known(10, :fact("small"))))))
}

test "a search stays within the rule, with few or many worlds and listeners" {
  worlds = each(2, 3, 12, 33, 257)
  listeners = each(0, 1, 4, 20)
  var rng = random.new(each(0..3))

  // Each of these offers removes one world, so states stay nearly as large as they can be.
  var numbers = numbers_below(worlds, actual: 0)
  var offers = List<Offer>()
  for other in 1..min(worlds, 12) {
    numbers.add_fact("not {other}", n => n != other)
    offers.push(:announce(:fact("not {other}")))
  }

  // A listener counts whether it's told by an offer, or was told before.
  for agent in 0..listeners {
    name = "agent {agent}".pad_end(1 + rng.below(16))
    numbers.add_agent(name, _ => 0)
    telling: Offer = :tell([name], [:whether(:fact("not 1"))])
    if rng.below(4) == 0 { numbers.carry_out(telling) } else { offers.push(telling) }
  }

  max_states = 100 + rng.below(1000)
  limits = tasks.Limits { memory: search_bytes_by_rule(worlds, listeners, max_states) }
  expect tasks.isolated(limits, () => {
    (numbers.plan_with_tellings(offers, :any([]), max_states) catch GaveUp(_) { none }) is none
  })
}

// Like `situation_of`, once `count` other worlds have been removed. No two of those looked alike.
fn narrowed_to(worlds: [Int], actual: Int, count: Size) -> Situation<Int> {
  var situation = Situation<Int>.new(List.filled_by(count, at => -1 - at) + worlds, actual)
  for name in agents {
    situation.add_agent(name, world => if world < 0 { world } else { digit(world, name) })
    situation.add_fact(name, world => world >= 0 and digit(world, name) == 0)
    situation.add_variable(name, world => if world < 0 { world } else { digit(world, name) })
  }

  situation.add_fact("kept", world => world >= 0)
  situation.announce(:fact("kept"))
  situation
}

// Unlike time, memory is the same in every run. The limit is under a byte for each removed world.
test "removed worlds change no answer, and take no memory to work one out" {
  var rng = random.new(each(0..3))
  worlds = random_worlds(edit rng)
  actual = worlds[rng.below(worlds.size)]
  narrowed = narrowed_to(worlds, actual, 100_000)
  small = situation_of(worlds, actual)
  game = game_of(worlds, actual)

  for _ in 0..100 {
    question = random_statement(edit rng, rng.below(4))
    offers = random_offers(edit rng, game)
    goal = random_goal(edit rng)
    agent = random_name(edit rng)
    tasks.isolated(limits: tasks.Limits { memory: 64 << 10 }, () => {
      expect narrowed.ask(question) == small.ask(question)
      expect narrowed.plan(offers, goal) == small.plan(offers, goal)
      expect narrowed.possible_for(agent) == small.possible_for(agent)
      expect narrowed.groups_for(agent) == small.groups_for(agent)
    })
  }
}

test "removed worlds take no memory in a search among tellings" {
  var rng = random.new(each(0..3))
  worlds = random_worlds(edit rng)
  narrowed = narrowed_to(worlds, worlds[0], 100_000)
  small = situation_of(worlds, worlds[0])

  for _ in 0..100 {
    offers = List.filled_by(4, _ => random_offer(edit rng, game_of(worlds, worlds[0])))
    goal = random_goal(edit rng)
    tasks.isolated(limits: tasks.Limits { memory: 64 << 10 }, () => {
      expect narrowed.plan_with_tellings(offers, goal) == small.plan_with_tellings(offers, goal)
    })
  }
}
