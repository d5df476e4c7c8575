// Compares the package with a slow version that's written from the words of the specification, and
// uses the worlds' values directly.

import knows { Doubt, FalseAnnouncement, FalseShowing, GaveUp, Offer, Situation, Statement, Topic }
import random

pub const agents: List<Text> = ["0", "1", "2"]

// A world is a number, and agent i sees only its digit i in base 3. The fact "i" says that this
// digit is 0, and the variable "i" is the digit itself.
pub fn digit(world: Int, name: Str) -> Int {
  place = name.to_int() else panic("every name is a digit's place")
  world / 3.pow(place) % 3
}

fn add_names(edit situation: Situation<Int>, name: Str) {
  situation.add_agent(name, world => digit(world, name))
  situation.add_fact(name, world => digit(world, name) == 0)
  situation.add_variable(name, world => digit(world, name))
}

pub fn situation_of(worlds: [Int], actual: Int) -> Situation<Int> {
  var situation = Situation<Int>.new(worlds, actual)
  for name in agents { add_names(edit situation, name) }

  situation
}

// A version of the world at `place` in the list. It remembers each answer that was heard in it.
pub data Version { place: Size, value: Int, shown: List<Size> = [], heard: List<Heard> = [] }

pub data Heard { listeners: List<Text>, answer: Int }

// The versions that remain, and the actual one.
pub data Game { worlds: List<Version>, actual: Version }

pub fn game_of(values: [Int], actual: Int) -> Game {
  worlds = List.filled_by(values.size, place => Version { place, value: values[place] })
  Game { worlds, actual: version_in(worlds, actual, []) }
}

// If a world was listed twice, its copies behave alike, so the first will do.
fn version_in(worlds: [Version], value: Int, shown: [Size]) -> Version {
  worlds.first_where(world => world.value == value and world.shown == shown)
    else panic("that version doesn't remain")
}

// Lists each world once, however many of its versions are here.
fn values_of(worlds: [Version]) -> List<Int> {
  Map.of(worlds, world => (world.place, world.value)).values()
}

fn possible(worlds: [Version], agent: Str, here: Version) -> List<Version> {
  worlds.filter(there => {
    digit(there.value, agent) == digit(here.value, agent) and every at, heard in here.heard {
      not heard.listeners.has(agent) or heard.answer == there.heard[at].answer
    }
  })
}

fn groups(worlds: [Version], agent: Str) -> List<List<Version>> {
  var found = List<List<Version>>()
  for world in worlds { found.push_unique(possible(worlds, agent, world)) }

  found
}

// The worlds that are at most `hops` of the group's doubts away from `here`.
fn nearby(worlds: [Version], group: [Text], here: Version, hops: Int) -> List<Version> {
  var found: List<Version> = [here]
  for _ in 0..hops {
    found = worlds.filter(there => {
      found.has(there) or group.any(agent => not possible(found, agent, there).is_empty())
    })
  }

  found
}

fn is_true(worlds: [Version], statement: Statement, here: Version) -> Bool {
  match statement {
    :fact(name) => digit(here.value, name) == 0
    :not(inner) => not is_true(worlds, inner, here)
    :all(parts) => parts.all(part => is_true(worlds, part, here))
    :any(parts) => parts.any(part => is_true(worlds, part, here))
    :knows(agent, inner) =>
      possible(worlds, agent, here).all(there => is_true(worlds, inner, there))
    :knows_whether(agent, inner) => is_true(worlds, :knows(agent, inner), here)
      or is_true(worlds, :knows(agent, :not(inner)), here)
    :knows_value(agent, name) =>
      Set.of(possible(worlds, agent, here).map(there => digit(there.value, name))).size == 1
    :common_knowledge(group, inner) =>
      nearby(worlds, group, here, worlds.size).all(there => is_true(worlds, inner, there))
  }
}

fn answer(worlds: [Version], topic: Topic, here: Version) -> Int {
  match topic {
    :whether(statement) => Int(is_true(worlds, statement, here))
    :value(name) => digit(here.value, name)
  }
}

// Returns none if the offer is a false announcement.
fn after(game: Game, offer: Offer) -> Game? {
  worlds = match offer {
    :announce(said) => game.worlds.filter(world => is_true(game.worlds, said, world))
    :tell(listeners, topics) => game.worlds.map(world => {
      news = topics.map(topic => Heard { listeners, answer: answer(game.worlds, topic, world) })
      Version { ..world, heard: world.heard + news }
    })
  }

  game_among(worlds, game.actual.place, game.actual.shown)
}

// Returns what's left and how many rounds removed something, or none if the actual version is gone.
fn after_rounds(game: Game, round: [Statement]) -> (Game, Int)? {
  var stages: List<List<Version>> = [game.worlds]
  loop {
    var worlds = copy stages[stages.size - 1]
    for said in round {
      worlds = worlds.filter(world => is_true(worlds, said, world))
    }

    if not stages.has(worlds) {
      stages.push(worlds)
    } else {
      return (try game_among(worlds, game.actual.place, game.actual.shown), stages.size - 1)
    }
  }
}

// Returns none if the statement that's shown is false.
fn after_showing(game: Game, listeners: [Text], statements: [Statement], chosen: Size) -> Game? {
  var worlds = List<Version>()
  for world in game.worlds {
    for position, statement in statements {
      if not is_true(game.worlds, statement, world) { continue }
      news = Heard { listeners, answer: position }
      worlds.push(Version { ..world, shown: world.shown + [position], heard: world.heard + [news] })
    }
  }

  game_among(worlds, game.actual.place, game.actual.shown + [chosen])
}

// Returns none if the actual version, which has this place and these positions, isn't there.
fn game_among(worlds: [Version], place: Size, shown: [Size]) -> Game? {
  actual = try worlds.first_where(world => world.place == place and world.shown == shown)
  Game { worlds, actual }
}

// States differ exactly when different versions remain, or some agent groups those differently.
fn outline(game: Game) -> List<List<(Size, List<Size>)>> {
  agents
    .flat_map(agent => groups(game.worlds, agent))
    .map(group => group.map(world => (world.place, world.shown)))
}

// A series of offers, and where it leads.
data Series { steps: List<Size>, game: Game }

// Returns each of these series with each offer that can follow it, earliest offers first. An offer
// that changes nothing can't be part of a shortest plan, so it's left out.
fn extended(all: [Series], offers: [Offer]) -> List<Series> {
  var longer = List<Series>()
  for series in all {
    for step, offer in offers {
      game = after(series.game, offer) else continue
      if outline(game) != outline(series.game) {
        longer.push(Series { steps: series.steps + [step], game })
      }
    }
  }

  longer
}

// Tries every series, shortest first. Returns the first that reaches the goal, and how many steps
// it takes to reach each different state up to that one.
fn search(start: Game, offers: [Offer], goal: Statement) -> (List<Size>?, List<Size>) {
  var all: List<Series> = [Series { steps: [], game: start }]
  var tried = Set.of([outline(start)]), lengths = List<Size>()
  while not all.is_empty() {
    for series in all {
      if tried.add(outline(series.game)) { lengths.push(series.steps.size) }
      if is_true(series.game.worlds, goal, series.game.actual) { return (series.steps, lengths) }
    }

    all = extended(all, offers)
  }

  (none, lengths)
}

pub fn random_name(edit rng: random.Rng) -> Text { agents[rng.below(agents.size)] }

pub fn random_statement(edit rng: random.Rng, depth: Int) -> Statement {
  name = random_name(edit rng)
  if depth == 0 {
    return if rng.below(2) == 0 { :fact(name) } else { :knows_value(random_name(edit rng), name) }
  }

  inner = random_statement(edit rng, depth - 1)
  match rng.below(8) {
    0 => :all([inner, random_statement(edit rng, depth - 1)])
    1 | 2 => :any([inner, random_statement(edit rng, depth - 1)])
    3 => :knows(name, inner)
    4 => :knows_whether(name, inner)
    5 => :common_knowledge(List.filled_by(rng.below(4), _ => random_name(edit rng)), inner)
    else => :not(inner)
  }
}

// These are unsorted, and may have repeats.
pub fn random_worlds(edit rng: random.Rng, max_count: Int = 12) -> List<Int> {
  List.filled_by(1 + rng.below(max_count), _ => rng.below(27))
}

// Most of these begin true, or few goals would need several steps.
fn random_news(edit rng: random.Rng, game: Game) -> Statement {
  said = random_statement(edit rng, rng.below(3))
  if is_true(game.worlds, said, game.actual) or rng.below(4) == 0 { said } else { :not(said) }
}

pub fn random_offers(edit rng: random.Rng, game: Game) -> List<Statement> {
  List.filled_by(5, _ => random_news(edit rng, game))
}

fn random_listeners(edit rng: random.Rng) -> List<Text> {
  List.filled_by(rng.below(4), _ => random_name(edit rng))
}

pub fn random_offer(edit rng: random.Rng, game: Game) -> Offer {
  if rng.below(3) == 0 { return :announce(random_news(edit rng, game)) }
  topics = List.filled_by(rng.below(4), _ => {
    if rng.below(4) == 0 {
      Topic.value(random_name(edit rng))
    } else {
      Topic.whether(random_statement(edit rng, rng.below(3)))
    }
  })

  :tell(random_listeners(edit rng), topics)
}

// Makes the same random showing, telling or announcement in both.
fn take_turn(edit rng: random.Rng, edit situation: Situation<Int>, edit game: Game) {
  // The slow version can't afford many more versions than this.
  if game.worlds.size <= 8 and rng.below(2) == 0 {
    listeners = random_listeners(edit rng)
    statements = List.filled_by(1 + rng.below(3), _ => random_news(edit rng, game))
    position = rng.below(statements.size)
    if after_showing(game, listeners, statements, position) is some(next) {
      situation.show(listeners, statements, position)
      game = next
    } else {
      expect situation.show(listeners, statements, position) fails FalseShowing {}
    }
  } else {
    offer = random_offer(edit rng, game)
    if after(game, offer) is some(next) {
      situation.carry_out(offer)
      game = next
    } else {
      expect situation.carry_out(offer) fails FalseAnnouncement {}
    }
  }
}

// Most of these say that an agent doesn't know another's digit, since little else is news more than
// once.
fn random_round(edit rng: random.Rng, game: Game) -> List<Statement> {
  List.filled_by(1 + rng.below(4), _ => {
    if rng.below(8) == 0 { return random_news(edit rng, game) }
    agent = rng.below(3)
    Statement.not(:knows_value(agents[agent], agents[(agent + 1 + rng.below(2)) % 3]))
  })
}

// Goals that start out true, or that nothing can reach, are common enough among random ones.
pub fn random_goal(edit rng: random.Rng) -> Statement {
  if rng.below(3) == 0 { return random_statement(edit rng, 2) }
  :all(List.filled_by(3, _ => Statement.knows_value(random_name(edit rng), random_name(edit rng))))
}

fn expect_genuine(worlds: [Version], doubt: Doubt<Int>) {
  from = version_in(worlds, doubt.from, doubt.from_shown)
  world = version_in(worlds, doubt.world, doubt.world_shown)
  expect not is_true(worlds, doubt.statement, from)
  match doubt.statement {
    :knows(agent, inner) => {
      expect possible(worlds, agent, from).has(world)
      expect not is_true(worlds, inner, world)
    }
    :knows_whether(agent, inner) => {
      expect possible(worlds, agent, from).has(world)
      expect is_true(worlds, inner, world) != is_true(worlds, inner, from)
    }
    :knows_value(agent, name) => {
      expect possible(worlds, agent, from).has(world)
      expect digit(world.value, name) != digit(from.value, name)
    }
    :common_knowledge(group, inner) => {
      var here = from
      for link in doubt.chain {
        there = version_in(worlds, link.world, link.shown)
        expect group.has(link.agent) and possible(worlds, link.agent, here).has(there)
        here = there
      }

      expect here == world and not is_true(worlds, inner, here)
      if not doubt.chain.is_empty() {
        nearer = nearby(worlds, group, from, doubt.chain.size - 1)
        expect nearer.all(there => is_true(worlds, inner, there))
      }
    }
    :fact(_) | :not(_) | :all(_) | :any(_) => panic("a doubt is always about knowledge")
  }
}

// Takes the doubts that the statement calls for from the front of `doubts`, outer ones first.
fn expect_doubts(
  worlds: [Version],
  statement: Statement,
  here: Version,
  edit doubts: List<Doubt<Int>>,
) {
  match statement {
    :fact(_) => {}
    :not(inner) => expect_doubts(worlds, inner, here, edit doubts)
    :all(parts) | :any(parts) => for part in parts {
      expect_doubts(worlds, part, here, edit doubts)
    }
    :knows(_, inner) | :knows_whether(_, inner) | :common_knowledge(_, inner) => {
      there = take_doubt(worlds, statement, here, edit doubts) else here
      expect_doubts(worlds, inner, there, edit doubts)
    }
    :knows_value(_, _) => _ = take_doubt(worlds, statement, here, edit doubts)
  }
}

// If a statement about knowledge is false, this checks the next doubt, and returns its world.
fn take_doubt(
  worlds: [Version],
  statement: Statement,
  here: Version,
  edit doubts: List<Doubt<Int>>,
) -> Version? {
  if is_true(worlds, statement, here) { return none }
  expect not doubts.is_empty()
  doubt = doubts.remove(0)
  expect doubt.statement == statement and (doubt.from, doubt.from_shown) == (here.value, here.shown)
  world = version_in(worlds, doubt.world, doubt.world_shown)

  // Any nearest world will do for common knowledge, and `expect_genuine` checks that.
  if statement is not :common_knowledge(_, _) {
    expect world == first_doubt(worlds, statement, here) and doubt.chain.is_empty()
  }

  world
}

fn first_doubt(worlds: [Version], statement: Statement, here: Version) -> Version? {
  match statement {
    :knows(_, inner) if not is_true(worlds, inner, here) => here
    :knows(agent, inner) | :knows_whether(agent, inner) => possible(worlds, agent, here)
      .first_where(there => is_true(worlds, inner, there) != is_true(worlds, inner, here))
    :knows_value(agent, name) => possible(worlds, agent, here)
      .first_where(there => digit(there.value, name) != digit(here.value, name))
    else => none
  }
}

fn expect_answer(situation: Situation<Int>, game: Game, statement: Statement) {
  given = situation.ask(statement)
  expect given.is_true == is_true(game.worlds, statement, game.actual)
  for doubt in given.doubts { expect_genuine(game.worlds, doubt) }

  var unchecked = copy given.doubts
  expect_doubts(game.worlds, statement, game.actual, edit unchecked)
  expect unchecked.is_empty()

  if not given.is_true and statement is not (:fact(_) | :not(_) | :all(_) | :any(_)) {
    expect given.doubts[0].statement == statement and given.doubts[0].from == game.actual.value
  }
}

fn expect_worlds(situation: Situation<Int>, game: Game, names: [Text]) {
  expect situation.remaining() == values_of(game.worlds)
  expect situation.actual_world() == game.actual.value and game.worlds.has(game.actual)
  for agent in names {
    expect situation.possible_for(agent) == values_of(possible(game.worlds, agent, game.actual))
    expect situation.groups_for(agent) == groups(game.worlds, agent).map(values_of)
  }
}

test "answers, doubts and announcements agree with the slow version" (seed: u32) {
  var rng = random.new(seed)
  worlds = random_worlds(edit rng)
  actual = worlds[rng.below(worlds.size)]
  var situation = situation_of(worlds, actual), game = game_of(worlds, actual)
  for _ in 0..6 {
    statement = random_statement(edit rng, rng.below(4))
    expect_answer(situation, game, statement)
    if after(game, :announce(statement)) is some(next) {
      situation.announce(statement)
      game = next
    } else {
      expect situation.announce(statement) fails FalseAnnouncement {}
    }

    expect_worlds(situation, game, agents)
  }
}

test "private messages agree with the slow version" (seed: u32) {
  var rng = random.new(seed)
  worlds = random_worlds(edit rng, 8)
  actual = worlds[rng.below(worlds.size)]
  var situation = situation_of(worlds, actual), game = game_of(worlds, actual)
  for _ in 0..6 {
    take_turn(edit rng, edit situation, edit game)
    expect_worlds(situation, game, agents)
    expect_answer(situation, game, random_statement(edit rng, rng.below(3)))
  }

  // "01" goes by the same digit as "1", but was an onlooker of every message.
  add_names(edit situation, "01")
  expect_worlds(situation, game, agents + ["01"])
  expect_answer(situation, game, :all([:knows("0", :fact("01")), :knows_value("2", "01")]))
}

test "repeated rounds agree with the slow version" (seed: u32) {
  var rng = random.new(seed)
  worlds = random_worlds(edit rng) + random_worlds(edit rng, 6)
  actual = worlds[rng.below(worlds.size)]
  var situation = situation_of(worlds, actual), game = game_of(worlds, actual)
  for _ in 0..rng.below(3) { take_turn(edit rng, edit situation, edit game) }

  // Few rounds stay both true and news for long, so several are tried from the same start.
  for _ in 0..20 {
    round = random_round(edit rng, game)
    var tried = copy situation
    if after_rounds(game, round) is some((next, count)) {
      expect tried.repeat_round(round) == count
      expect_worlds(tried, next, agents)
    } else {
      expect tried.repeat_round(round) fails FalseAnnouncement {}
      expect_worlds(tried, game, agents)
    }
  }
}

test "a plan is the first of the shortest that trying every series finds" (seed: u32) {
  var rng = random.new(seed)
  worlds = random_worlds(edit rng)
  game = game_of(worlds, worlds[0])
  offers = random_offers(edit rng, game)
  goal = random_goal(edit rng)

  (expected, _) = search(game, offers.map(said => Offer.announce(said)), goal)
  expect situation_of(worlds, worlds[0]).plan(offers, goal) == expected
}

test "a search gives up exactly when it needs more states than its limit" (seed: u32) {
  var rng = random.new(seed)
  worlds = random_worlds(edit rng)
  actual = worlds[rng.below(worlds.size)]
  game = game_of(worlds, actual)
  offers = random_offers(edit rng, game)
  goal = random_goal(edit rng)

  situation = situation_of(worlds, actual)
  (_, needed) = search(game, offers.map(said => Offer.announce(said)), goal)
  expect situation.plan(offers, goal, max_states: needed.size) == situation.plan(offers, goal)
  for max_states, steps in needed {
    expect situation.plan(offers, goal, max_states) fails GaveUp {
      max_states,
      steps_ruled_out: steps - 1,
    }
  }
}

test "with tellings on offer, plans and limits agree with the slow version" (seed: u32) {
  var rng = random.new(seed)
  worlds = random_worlds(edit rng)
  actual = worlds[rng.below(worlds.size)]
  var situation = situation_of(worlds, actual), game = game_of(worlds, actual)
  for _ in 0..rng.below(3) { take_turn(edit rng, edit situation, edit game) }

  offers = List.filled_by(5, _ => random_offer(edit rng, game))
  goal = random_goal(edit rng)
  (expected, needed) = search(game, offers, goal)
  expect situation.plan_with_tellings(offers, goal) == expected
  expect situation.plan_with_tellings(offers, goal, max_states: needed.size) == expected
  for max_states, steps in needed {
    expect situation.plan_with_tellings(offers, goal, max_states) fails GaveUp {
      max_states,
      steps_ruled_out: steps - 1,
    }
  }

  plan = expected else return
  for step in plan { situation.carry_out(offers[step]) }

  expect situation.ask(goal).is_true
}
