// Compares the package with a slow version that's written from the words of the specification, and
// uses the worlds' values directly.

import knows { Doubt, FalseAnnouncement, GaveUp, Situation, Statement }
import random
import tasks

const agents: List<Text> = ["0", "1", "2"]

// A world is a number, and agent i sees only its digit i in base 3. The fact "i" says that this
// digit is 0, and the variable "i" is the digit itself.
fn digit(world: Int, name: Str) -> Int {
  place = name.to_int() else panic("every name is a digit's place")
  world / 3.pow(place) % 3
}

fn situation_of(worlds: [Int], actual: Int) -> Situation<Int> {
  var situation = Situation<Int>.new(worlds, actual)
  for name in agents {
    situation.add_agent(name, world => digit(world, name))
    situation.add_fact(name, world => digit(world, name) == 0)
    situation.add_variable(name, world => digit(world, name))
  }

  situation
}

fn possible(worlds: [Int], agent: Str, here: Int) -> List<Int> {
  worlds.filter(there => digit(there, agent) == digit(here, agent))
}

// The worlds that are at most `hops` of the group's doubts away from `here`.
fn nearby(worlds: [Int], group: [Text], here: Int, hops: Int) -> List<Int> {
  var found: List<Int> = [here]
  for _ in 0..hops {
    found = worlds.filter(there => {
      found.has(there) or group.any(agent => not possible(found, agent, there).is_empty())
    })
  }

  found
}

fn is_true(worlds: [Int], statement: Statement, here: Int) -> Bool {
  match statement {
    :fact(name) => digit(here, name) == 0
    :not(inner) => not is_true(worlds, inner, here)
    :all(parts) => parts.all(part => is_true(worlds, part, here))
    :any(parts) => parts.any(part => is_true(worlds, part, here))
    :knows(agent, inner) =>
      possible(worlds, agent, here).all(there => is_true(worlds, inner, there))
    :knows_whether(agent, inner) => is_true(worlds, :knows(agent, inner), here)
      or is_true(worlds, :knows(agent, :not(inner)), here)
    :knows_value(agent, name) =>
      Set.of(possible(worlds, agent, here).map(there => digit(there, name))).size == 1
    :common_knowledge(group, inner) =>
      nearby(worlds, group, here, worlds.size).all(there => is_true(worlds, inner, there))
  }
}

fn after(worlds: [Int], said: Statement) -> List<Int> {
  worlds.filter(world => is_true(worlds, said, world))
}

// Tries every series of exactly `length` offers, earliest offers first.
fn plan_of_length(
  worlds: [Int],
  actual: Int,
  offers: [Statement],
  goal: Statement,
  length: Int,
) -> List<Size>? {
  if length == 0 {
    return if is_true(worlds, goal, actual) { some([]) } else { none }
  }

  for step, said in offers {
    left = after(worlds, said)

    // Saying something that removes no world can't be part of a shortest plan.
    if not left.has(actual) or left == worlds { continue }
    if plan_of_length(left, actual, offers, goal, length - 1) is some(rest) { return [step] + rest }
  }

  none
}

// Returns what's left by each series of exactly `length` offers that each remove a world, earliest
// offers first.
fn outcomes(worlds: [Int], actual: Int, offers: [Statement], length: Int) -> List<List<Int>> {
  if length == 0 { return [worlds] }
  offers
    .map(said => after(worlds, said))
    .filter(left => left.has(actual) and left != worlds)
    .flat_map(left => outcomes(left, actual, offers, length - 1))
}

// Returns how many steps it takes to reach each different set of worlds that a search has to try.
fn steps_to_states(worlds: [Int], actual: Int, offers: [Statement], goal: Statement) -> List<Size> {
  var tried = List<Set<Int>>(), steps = List<Size>()
  for length in 0..worlds.size {
    for left in outcomes(worlds, actual, offers, length) {
      if length > 0 and not tried.has(Set.of(left)) {
        tried.push(Set.of(left))
        steps.push(length)
      }

      if is_true(left, goal, actual) { return steps }
    }
  }

  steps
}

fn random_name(edit rng: random.Rng) -> Text { agents[rng.below(agents.size)] }

fn random_statement(edit rng: random.Rng, depth: Int) -> Statement {
  name = random_name(edit rng)
  if depth == 0 {
    return if rng.below(2) == 0 { :fact(name) } else { :knows_value(random_name(edit rng), name) }
  }

  inner = random_statement(edit rng, depth - 1)
  match rng.below(8) {
    0 => :all([inner, random_statement(edit rng, depth - 1)])
    1 | 2 => :any([inner, random_statement(edit rng, depth - 1)])
    3 => :knows(name, inner)
    4 => :knows_whether(name, inner)
    5 => :common_knowledge(List.filled_by(rng.below(4), _ => random_name(edit rng)), inner)
    else => :not(inner)
  }
}

// These are unsorted, and may have repeats.
fn random_worlds(edit rng: random.Rng) -> List<Int> {
  List.filled_by(1 + rng.below(12), _ => rng.below(27))
}

fn random_offers(edit rng: random.Rng, worlds: [Int], actual: Int) -> List<Statement> {
  List.filled_by(5, _ => {
    said = random_statement(edit rng, rng.below(3))

    // Most offers begin true, or few goals would need several steps.
    if is_true(worlds, said, actual) or rng.below(4) == 0 { said } else { Statement.not(said) }
  })
}

// Goals that start out true, or that nothing can reach, are common enough among random ones.
fn random_goal(edit rng: random.Rng) -> Statement {
  if rng.below(3) == 0 { return random_statement(edit rng, 2) }
  :all(List.filled_by(3, _ => Statement.knows_value(random_name(edit rng), random_name(edit rng))))
}

fn expect_genuine(worlds: [Int], doubt: Doubt<Int>) {
  expect worlds.has(doubt.world) and not is_true(worlds, doubt.statement, doubt.from)
  match doubt.statement {
    :knows(agent, inner) => {
      expect possible(worlds, agent, doubt.from).has(doubt.world)
      expect not is_true(worlds, inner, doubt.world)
    }
    :knows_whether(agent, inner) => {
      expect possible(worlds, agent, doubt.from).has(doubt.world)
      expect is_true(worlds, inner, doubt.world) != is_true(worlds, inner, doubt.from)
    }
    :knows_value(agent, name) => {
      expect possible(worlds, agent, doubt.from).has(doubt.world)
      expect digit(doubt.world, name) != digit(doubt.from, name)
    }
    :common_knowledge(group, inner) => {
      var here = doubt.from
      for link in doubt.chain {
        expect group.has(link.agent) and possible(worlds, link.agent, here).has(link.world)
        here = link.world
      }

      expect here == doubt.world and not is_true(worlds, inner, here)
      if not doubt.chain.is_empty() {
        nearer = nearby(worlds, group, doubt.from, doubt.chain.size - 1)
        expect nearer.all(there => is_true(worlds, inner, there))
      }
    }
    :fact(_) | :not(_) | :all(_) | :any(_) => panic("a doubt is always about knowledge")
  }
}

// Takes the doubts that the statement calls for from the front of `doubts`, outer ones first.
fn expect_doubts(worlds: [Int], statement: Statement, here: Int, edit doubts: List<Doubt<Int>>) {
  match statement {
    :fact(_) => {}
    :not(inner) => expect_doubts(worlds, inner, here, edit doubts)
    :all(parts) | :any(parts) => for part in parts {
      expect_doubts(worlds, part, here, edit doubts)
    }
    :knows(_, inner) | :knows_whether(_, inner) | :common_knowledge(_, inner) => {
      there = take_doubt(worlds, statement, here, edit doubts) else here
      expect_doubts(worlds, inner, there, edit doubts)
    }
    :knows_value(_, _) => _ = take_doubt(worlds, statement, here, edit doubts)
  }
}

// If a statement about knowledge is false, this checks the next doubt, and returns its world.
fn take_doubt(
  worlds: [Int],
  statement: Statement,
  here: Int,
  edit doubts: List<Doubt<Int>>,
) -> Int? {
  if is_true(worlds, statement, here) { return none }
  expect not doubts.is_empty()
  doubt = doubts.remove(0)
  expect doubt.statement == statement and doubt.from == here

  // Any nearest world will do for common knowledge, and `expect_genuine` checks that.
  if statement is not :common_knowledge(_, _) {
    expect doubt.world == first_doubt(worlds, statement, here) and doubt.chain.is_empty()
  }

  doubt.world
}

fn first_doubt(worlds: [Int], statement: Statement, here: Int) -> Int? {
  match statement {
    :knows(_, inner) if not is_true(worlds, inner, here) => here
    :knows(agent, inner) | :knows_whether(agent, inner) => possible(worlds, agent, here)
      .first_where(there => is_true(worlds, inner, there) != is_true(worlds, inner, here))
    :knows_value(agent, name) =>
      possible(worlds, agent, here).first_where(there => digit(there, name) != digit(here, name))
    else => none
  }
}

test "answers, doubts and announcements agree with the slow version" (seed: u32) {
  var rng = random.new(seed), worlds = random_worlds(edit rng)
  actual = worlds[rng.below(worlds.size)]
  var situation = situation_of(worlds, actual)
  for _ in 0..6 {
    statement = random_statement(edit rng, rng.below(4))
    answer = situation.ask(statement)
    expect answer.is_true == is_true(worlds, statement, actual)
    for doubt in answer.doubts { expect_genuine(worlds, doubt) }

    var unchecked = copy answer.doubts
    expect_doubts(worlds, statement, actual, edit unchecked)
    expect unchecked.is_empty()

    if answer.is_true {
      situation.announce(statement)
      worlds = after(worlds, statement)
    } else {
      expect situation.announce(statement) fails FalseAnnouncement {}
      if statement is not (:fact(_) | :not(_) | :all(_) | :any(_)) {
        expect answer.doubts[0].statement == statement and answer.doubts[0].from == actual
      }
    }

    expect situation.remaining() == worlds and worlds.has(actual)
    for agent in agents {
      expect situation.possible_for(agent) == possible(worlds, agent, actual)
      groups = situation.groups_for(agent)
      expect groups.sum(group => group.size) == worlds.size
      expect worlds.all(world => groups.has(possible(worlds, agent, world)))
    }
  }
}

test "a plan is the first of the shortest that trying every series finds" (seed: u32) {
  var rng = random.new(seed)
  worlds = random_worlds(edit rng)
  actual = worlds[0]
  offers = random_offers(edit rng, worlds, actual)
  goal = random_goal(edit rng)

  var expected: List<Size>? = none
  for length in 0..worlds.size {
    expected = plan_of_length(worlds, actual, offers, goal, length)
    if expected is not none { break }
  }

  expect situation_of(worlds, actual).plan(offers, goal) == expected
}

test "a search gives up exactly when it needs more sets of worlds than its limit" (seed: u32) {
  var rng = random.new(seed)
  worlds = random_worlds(edit rng)
  actual = worlds[rng.below(worlds.size)]
  offers = random_offers(edit rng, worlds, actual)
  goal = random_goal(edit rng)

  situation = situation_of(worlds, actual)
  needed = steps_to_states(worlds, actual, offers, goal)
  expect situation.plan(offers, goal, max_states: needed.size) == situation.plan(offers, goal)
  for max_states, steps in needed {
    expect situation.plan(offers, goal, max_states) fails GaveUp {
      max_states,
      steps_ruled_out: steps - 1,
    }
  }
}

// Like `situation_of`, once `count` other worlds have been removed. No two of those looked alike.
fn narrowed_to(worlds: [Int], actual: Int, count: Size) -> Situation<Int> {
  var situation = Situation<Int>.new(List.filled_by(count, at => -1 - at) + worlds, actual)
  for name in agents {
    situation.add_agent(name, world => if world < 0 { world } else { digit(world, name) })
    situation.add_fact(name, world => world >= 0 and digit(world, name) == 0)
    situation.add_variable(name, world => if world < 0 { world } else { digit(world, name) })
  }

  situation.add_fact("kept", world => world >= 0)
  situation.announce(:fact("kept"))
  situation
}

// Unlike time, memory is the same in every run. The limit is under a byte for each removed world.
test "removed worlds change no answer, and take no memory to work one out" {
  var rng = random.new(each(0..3))
  worlds = random_worlds(edit rng)
  actual = worlds[rng.below(worlds.size)]
  narrowed = narrowed_to(worlds, actual, 100_000)
  small = situation_of(worlds, actual)

  for _ in 0..100 {
    question = random_statement(edit rng, rng.below(4))
    offers = random_offers(edit rng, worlds, actual)
    goal = random_goal(edit rng)
    agent = random_name(edit rng)
    tasks.isolated(limits: tasks.Limits { memory: 64 << 10 }, () => {
      expect narrowed.ask(question) == small.ask(question)
      expect narrowed.plan(offers, goal) == small.plan(offers, goal)
      expect narrowed.possible_for(agent) == small.possible_for(agent)
      expect narrowed.groups_for(agent) == small.groups_for(agent)
    })
  }
}
