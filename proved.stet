// Laws about several calls, stated as a user would see them. This file is only here for its proofs.

import ./knows { GaveUp, Offer, Situation, Statement, Topic, has_identical }
import ./logic/offer { announcing }
import ./logic/search { one_precedes }
import ./logic/versions { max_worlds }

// Nobody knows something that's false.
pub proof fn knowledge_is_true(situation: Situation<Int>, agent: Text, statement: Statement) {
  claim if situation.ask(:knows(agent, statement)) returns answer and answer.is_true {
    if situation.ask(statement) returns plain { plain.is_true }
  }
}

// An answer of "doesn't know" is never left without a doubt, which is about the actual world.
pub proof fn ignorance_is_explained<W: Owned + Copy + Equal>(
  situation: Situation<W>,
  agent: Text,
  statement: Statement,
) {
  claim if situation.ask(:knows(agent, statement)) returns answer and not answer.is_true {
    possible = situation.possible_for(agent)
    any doubt in answer.doubts {
      identical(doubt.from, situation.actual_world()) and has_identical(possible, doubt.world)
    }
  }
}

// An agent's groups include the worlds that it considers possible, and bring back none that was
// removed.
pub fn groups_of(situation: Situation<Int>, agent: Text) -> List<List<Int>> {
  claim if succeeds { result.has(situation.possible_for(agent)) }
  claim if succeeds {
    every group in result {
      every world in group { situation.remaining().has(world) }
    }
  }

  situation.groups_for(agent)
}

// A call that says, tells or shows something.
pub type Event =
  | announce(Statement)
  | repeat_round(List<Statement>)
  | tell(List<Text>, List<Topic>)
  | show(List<Text>, List<Statement>, Int)

// Whatever happens or is refused, the actual world stays the same, and remains.
pub fn keeps_the_actual_world(edit situation: Situation<Int>, events: [Event]) {
  claim situation.actual_world() == (old situation).actual_world()
  claim situation.remaining().has(situation.actual_world())

  for event in events {
    match event {
      :announce(said) => situation.announce(said) catch _ {}
      :repeat_round(round) => _ = situation.repeat_round(round) catch _ { continue }
      :tell(listeners, topics) => situation.tell(listeners, topics) catch _ {}
      :show(listeners, statements, position) => situation.show(
        listeners, statements, position,
      ) catch _ {}
    }
  }
}

// Once a round has been repeated, announcing it one more time is never refused, and changes
// nothing.
pub fn one_more_round(edit situation: Situation<Int>, round: [Statement]) -> ProofOnly<Bool> {
  claim succeeds and result

  _ = situation.repeat_round(round) catch _ { return proof_only(true) }
  spec settled = situation
  for said in round {
    proof situation.has_heard(settled, round, said)
    situation.announce(said)
  }

  proof_only(situation.is_same_as(settled))
}

// An agent who isn't a listener rules out no world because of a telling.
pub fn telling_is_private(
  edit situation: Situation<Int>,
  listeners: [Text],
  topics: [Topic],
  agent: Text,
) -> Bool {
  claim if succeeds and not listeners.has(agent) { result }

  spec before = situation
  possible = situation.possible_for(agent)
  situation.tell(listeners, topics)
  proof if not listeners.has(agent) { situation.told_nothing(before, listeners, topics, agent) }
  situation.possible_for(agent) == possible
}

// After a showing, an agent who isn't a listener considers the same worlds possible as if it had
// only been announced that one of the statements is true.
pub fn showing_is_private(
  edit situation: Situation<Int>,
  listeners: [Text],
  statements: [Statement],
  position: Int,
  agent: Text,
) -> Bool {
  claim if succeeds and not listeners.has(agent) { result }

  spec before = situation
  var announced = copy situation
  announced.announce(:any(statements))
  situation.show(listeners, statements, position)
  proof if not listeners.has(agent) {
    situation.shown_nothing(before, announced, listeners, statements, position, agent)
  }

  situation.possible_for(agent) == announced.possible_for(agent)
}

// No announcement makes an agent forget a value that it knew.
pub fn still_knows(
  edit situation: Situation<Int>,
  agent: Text,
  variable: Text,
  said: Statement,
) -> Bool {
  claim if succeeds { result }

  knew = situation.ask(:knows_value(agent, variable)).is_true
  situation.announce(said)
  not knew or situation.ask(:knows_value(agent, variable)).is_true
}

// The offers for one of the two public searches, so that each law about plans covers both.
pub type Offers = announcements(List<Statement>) | with_tellings(List<Offer>)

fn Offers.list(self) -> List<Offer> {
  match self {
    :announcements(statements) => announcing(statements)
    :with_tellings(offers) => offers
  }
}

fn Offers.search(
  self,
  situation: Situation<Int>,
  goal: Statement,
  limit: Size? = none,
) -> List<Size>? {
  match self {
    :announcements(statements) => situation.plan(statements, goal, limit)
    :with_tellings(offers) => situation.plan_with_tellings(offers, goal, limit)
  }
}

fn Offers.take_step(self, edit situation: Situation<Int>, step: Size) {
  proved require step < @list().size

  match self {
    :announcements(statements) => situation.announce(statements[step])
    :with_tellings(offers) => situation.carry_out(offers[step])
  }
}

// Taking a plan's steps is never refused, and makes the goal true.
pub fn follow_plan(edit situation: Situation<Int>, offers: Offers, goal: Statement) -> Bool {
  claim succeeds and result

  plan = (offers.search(situation, goal) catch _ { none }) else return true
  spec problem = situation.problem(offers.list(), goal)
  for at, step in plan {
    invariant situation.is_partway(problem, plan[..at])

    spec before = situation
    proof problem.starts_well(plan, at + 1)
    proof situation.judges_alike(problem, plan[..at])
    offers.take_step(edit situation, step)
    proof situation.keeps_up(before, problem, plan[..at], step)
  }

  proof situation.judges_alike(problem, plan)
  situation.ask(goal).is_true
}

// If taking any series of steps makes the goal true, then the search finds a plan that's no longer.
pub fn misses_no_plan(
  edit situation: Situation<Int>,
  offers: Offers,
  goal: Statement,
  steps: [Size],
) -> Bool {
  claim if succeeds { result }

  found = offers.search(situation, goal)
  spec problem = situation.problem(offers.list(), goal)
  for at, step in steps {
    invariant situation.is_partway(problem, steps[..at])

    if step >= offers.list().size { return true }
    spec before = situation
    offers.take_step(edit situation, step)
    proof situation.keeps_up(before, problem, steps[..at], step)
  }

  proof situation.judges_alike(problem, steps)
  not situation.ask(goal).is_true or (found is some(plan) and plan.size <= steps.size)
}

// A limit can stop a search, but can't change its answer or mislead about how long a plan would be.
pub proof fn limit_changes_no_answer(
  situation: Situation<Int>,
  offers: Offers,
  goal: Statement,
  limit: Size,
) {
  claim if offers.search(situation, goal, limit) returns _ {
    not (offers.search(situation, goal) fails _)
  }

  claim if offers.search(situation, goal, limit) returns answer {
    if offers.search(situation, goal) returns unlimited { answer == unlimited }
  }

  claim if offers.search(situation, goal, limit) fails GaveUp(gave_up) {
    if offers.search(situation, goal) is some(plan) { plan.size > gave_up.steps_ruled_out }
  }

  if offers.search(situation, goal, limit) returns limited
      and offers.search(situation, goal) returns full {
    if limited is some(plan) and full is some(other) { one_precedes(plan, other) }
  }
}

// From setup to answer: Ann, who sees all but a number's last digit, knows that it's lucky exactly
// when every number that looks the same to her is.
pub fn knows_it_is_lucky(numbers: [Int], actual: Int) -> Bool {
  require numbers.size <= max_worlds

  claim if succeeds {
    result == every number in numbers {
      if number / 10 == actual / 10 { number % 13 == 0 }
    }
  }

  var game = starts_with_all(numbers, actual)
  game.add_variable("the number", number => number)
  game.add_agent("Ann", number => number / 10)
  game.add_fact("lucky", number => number % 13 == 0)
  game.ask(:knows("Ann", :fact("lucky"))).is_true
}

// A generic claim is only proved for the types and functions that it's given, so the rest of this
// file gives each call three types of world. See "Keeping importers releasable" in AGENTS.md.

// A new situation has all the worlds that it was given, in their order. This would be a claim of
// `new`, if importers could all prove it again.
fn starts_with_all<W: Owned + Copy + Equal>(worlds: [W], actual: W) -> Situation<W> {
  require worlds.size <= max_worlds

  claim if succeeds { identical(result.remaining(), worlds) }

  situation = Situation<W>.new(worlds, actual)
  proof situation.lists_all()
  situation
}

fn make_every_call<W: Owned + Copy + Equal>(
  edit situation: Situation<W>,
  agent: Text,
  said: Statement,
) {
  proof ignorance_is_explained(situation, agent, said)  // This has that law proved for W.
  _ = (situation.remaining(), situation.actual_world(), situation.ask(said))
  _ = (situation.possible_for(agent), situation.groups_for(agent))
  _ = (situation.plan([said], said), situation.plan_with_tellings([:announce(said)], said))
  _ = situation.repeat_round([said])
  situation.announce(said)
  situation.tell([agent], [:whether(said)])
  situation.show([agent], [said], 0)
  situation.carry_out(:announce(said))
}

pub fn with_ints(edit situation: Situation<Int>, said: Statement) {
  make_every_call(edit situation, "Ann", said)
}

// An Item may not equal itself, as its price could be NaN.
pub data Item { name: Text, price: F64 }

pub fn with_floats(items: [Item], actual: Item, said: Statement) {
  require items.size <= max_worlds

  var shop = starts_with_all(items, actual)
  shop.add_agent("Ann", item => item.name)
  shop.add_fact("dear", item => item.price > 2.0)
  shop.add_variable("the price", item => item.price.bits())
  make_every_call(edit shop, "Ann", said)
}

// This has the same shape as the demo's dates.
pub data Date { month: Text, day: Int }

pub fn with_dates(dates: [Date], actual: Date, said: Statement) {
  require dates.size <= max_worlds

  var puzzle = starts_with_all(dates, actual)
  puzzle.add_agent("Ann", date => date.month)
  puzzle.add_fact("early", date => date.day < 15)
  puzzle.add_variable("the date", date => date)
  make_every_call(edit puzzle, "Ann", said)
}
