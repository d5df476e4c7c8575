// Laws about several calls, stated as a user would see them. This file is only here for its proofs.

import ./knows { GaveUp, Situation, Statement }
import ./logic/offer { announcing }
import ./logic/partition { max_worlds }
import ./logic/search { one_precedes }

// Nobody knows something that's false.
pub proof fn knowledge_is_true(situation: Situation<Int>, agent: Text, statement: Statement) {
  claim if situation.ask(:knows(agent, statement)) returns answer and answer.is_true {
    if situation.ask(statement) returns plain { plain.is_true }
  }
}

// An answer of "doesn't know" is never left without a doubt, which is about the actual world.
pub proof fn ignorance_is_explained(situation: Situation<Int>, agent: Text, statement: Statement) {
  claim if situation.ask(:knows(agent, statement)) returns answer and not answer.is_true {
    any doubt in answer.doubts {
      doubt.from == situation.actual_world() and situation.possible_for(agent).has(doubt.world)
    }
  }
}

// An agent's groups include the worlds that it considers possible, and bring back none that was
// removed.
pub fn groups_of(situation: Situation<Int>, agent: Text) -> List<List<Int>> {
  claim if succeeds { result.has(situation.possible_for(agent)) }
  claim if succeeds {
    every group in result {
      every world in group { situation.remaining().has(world) }
    }
  }

  situation.groups_for(agent)
}

// Whatever is said or refused, the actual world stays the same, and remains.
pub fn say_anything(edit situation: Situation<Int>, statements: [Statement]) {
  claim situation.actual_world() == (old situation).actual_world()
  claim situation.remaining().has(situation.actual_world())

  for said in statements {
    situation.announce(said) catch _ {}
  }
}

// No announcement makes an agent forget a value that it knew.
pub fn still_knows(
  edit situation: Situation<Int>,
  agent: Text,
  variable: Text,
  said: Statement,
) -> Bool {
  claim if succeeds { result }

  knew = situation.ask(:knows_value(agent, variable)).is_true
  situation.announce(said)
  not knew or situation.ask(:knows_value(agent, variable)).is_true
}

// Announcing a plan's steps is never refused, and makes the goal true.
pub fn follow_plan(edit situation: Situation<Int>, offers: [Statement], goal: Statement) -> Bool {
  claim succeeds and result

  plan = (situation.plan(offers, goal) catch _ { none }) else return true
  spec start = situation
  spec problem = start.problem(announcing(offers), goal)
  for at, step in plan {
    invariant situation.is_partway(start, problem, plan[..at])

    proof problem.starts_well(plan, at + 1)
    situation.announce(offers[step])
  }

  situation.ask(goal).is_true
}

// A limit can stop a search, but can't change its answer or mislead about how long a plan would be.
pub proof fn limit_changes_no_answer(
  situation: Situation<Int>,
  offers: [Statement],
  goal: Statement,
  limit: Size,
) {
  claim if situation.plan(offers, goal, limit) returns answer {
    answer == situation.plan(offers, goal)
  }

  claim if situation.plan(offers, goal, limit) fails GaveUp(gave_up) {
    if situation.plan(offers, goal) is some(plan) { plan.size > gave_up.steps_ruled_out }
  }

  if situation.plan(offers, goal, limit) returns limited
      and situation.plan(offers, goal) returns full {
    if limited is some(plan) and full is some(other) { one_precedes(plan, other) }
  }
}

// From setup to answer: Ann, who sees all but a number's last digit, knows that it's lucky exactly
// when every number that looks the same to her is.
pub fn knows_it_is_lucky(numbers: [Int], actual: Int) -> Bool {
  require numbers.size <= max_worlds

  claim if succeeds {
    result == every number in numbers {
      if number / 10 == actual / 10 { number % 13 == 0 }
    }
  }

  var game = Situation<Int>.new(numbers, actual)
  game.add_variable("the number", number => number)
  game.add_agent("Ann", number => number / 10)
  game.add_fact("lucky", number => number % 13 == 0)
  game.ask(:knows("Ann", :fact("lucky"))).is_true
}
