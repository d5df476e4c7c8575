// Runs each call on large situations, checks its answer, and prints how long it took.

import knows { FalseAnnouncement, Statement, Topic }
import ../tests/samples {
  all_know_the_coins, gossips_named, known_in_turn, line_of, numbers_below, phone_calls,
}

fn check<E>(what: Str, is_right: fn() -> Bool fails E) fails E {
  start = Clock.monotonic()
  if not is_right() { panic("wrong answer: {what}") }
  Console.print("{what}: {(Clock.monotonic() - start).ms()} ms")
}

// There are many worlds and many agents.
fn muddy_children(count: Int) {
  var children = numbers_below(1 << count, (1 << count) - 1)
  names = List.filled_by(count, child => "child {child}")
  for child, name in names {
    children.add_agent(name, mud => mud & ~(1 << child))
    children.add_fact(name, mud => (mud & (1 << child)) != 0)
  }

  children.add_fact("someone is muddy", mud => mud != 0)
  hint: Statement = :fact("someone is muddy")
  who_knows = names.map(name => Statement.knows_whether(name, :fact(name)))
  nobody_knows: Statement = :not(:any(who_knows))

  check("{count} children, ask", () => children.ask(nobody_knows).doubts.size == count)
  check("{count} children, common knowledge", () => {
    children.ask(:common_knowledge(names, hint)).doubts[0].chain.size == count
  })

  check("{count} children, groups", () => children.groups_for(names[0]).size == 1 << (count - 1))
  check(
    "{count} children, plan",
    () => children.plan([nobody_knows, hint], :all(who_knows))?.size == count,
  )
  children.announce(hint)
  check("{count} children, possible", () => children.possible_for(names[0]).size == 2)
  check("{count} children, rounds that end in a false one", () => {
    _ = children.repeat_round([nobody_knows]) catch FalseAnnouncement(_) {
      return children.remaining().size == (1 << count) - 1
    }

    false
  })

  check("{count} children, rounds", () => {
    unless_all_muddy: Statement =
      :any([nobody_knows, :all(names.map(name => Statement.fact(name)))])
    children.repeat_round([unless_all_muddy]) == count - 1 and children.remaining().size == 1
  })
}

fn long_chains() {
  positive: Statement = :fact("positive")
  check("a chain through a million worlds", () => {
    line_of(1_000_000).ask(:common_knowledge(["Ann", "Bo"], positive)).doubts[0].chain.size
      == 999_999
  })

  check("a question 1,000 levels deep", () => {
    line_of(1000).ask(known_in_turn(1000, positive)).doubts.size == 1000
  })

  check("a plan of 9,999 steps", () => {
    is_unsure: Statement = :not(:any([:knows_value("Ann", "n"), :knows_value("Bo", "n")]))
    line_of(10_000).plan([:any([is_unsure, :fact("last")])], :knows_value("Ann", "n"))?.size == 9999
  })

  check("9,999 rounds", () => {
    var line = line_of(10_000)
    is_unsure: Statement = :not(:any([:knows_value("Ann", "n"), :knows_value("Bo", "n")]))
    line.repeat_round([:any([is_unsure, :fact("last")])]) == 9999 and line.remaining() == [9999]
  })
}

// Every subset of the offers is a state of its own, and the goal needs them all.
fn many_states(count: Int) {
  var switches = numbers_below(1 << count, 0)
  switches.add_agent("Ann", _ => 0)
  switches.add_variable("all", world => world)
  for bit in 0..count {
    switches.add_fact("{bit} is off", world => (world & (1 << bit)) == 0)
  }

  offers = List.filled_by(count, bit => Statement.fact("{bit} is off"))
  check(
    "a search through 2^{count} states",
    () => switches.plan(offers, :knows_value("Ann", "all"))?.size == count,
  )

  check("the same, with a limit that's just enough", () => {
    switches.plan(offers, :knows_value("Ann", "all"), max_states: (1 << count) - 1)?.size == count
  })
}

// Times a search through the 2^13 states of 14 worlds, which are all that remain of `count`.
fn time_among_few(count: Size) -> Duration {
  var numbers = numbers_below(count, 0)
  numbers.add_agent("Ann", n => n)
  numbers.add_fact("small", n => n < 14)
  for other in 1..14 { numbers.add_fact("not {other}", n => n != other) }
  numbers.announce(:fact("small"))

  offers = List.filled_by(13, at => Statement.common_knowledge(["Ann"], :fact("not {at + 1}")))
  start = Clock.monotonic()
  if numbers.plan(offers, :any([])) is not none { panic("found a plan for a false goal") }
  Clock.monotonic() - start
}

// The margin is wide, so that a busy machine doesn't fail this.
fn few_worlds_left() {
  check("a search isn't slowed by a million removed worlds", () => {
    time_among_few(1_000_000) < time_among_few(14) * 20 + 1s
  })
}

fn many_listeners(count: Int) {
  names = List.filled_by(count, coin => "{coin}")
  var coins = gossips_named(names)
  check("a telling of {count} topics to {count - 1} listeners", () => {
    coins.tell(names[1..], names.map(name => Topic.whether(:fact(name))))
    coins.possible_for("1").size == 1 and coins.possible_for("0").size == 1 << (count - 1)
  })

  check("an announcement after it", () => {
    coins.announce(:fact("1"))
    coins.possible_for("0").size == 1 << (count - 2)
  })

  check("three showings of three statements", () => {
    for first in [2, 5, 8] {
      coins.show(["0", "1"], names[first..first + 3].map(name => Statement.fact(name)), 2)
    }

    // Agent 1 knows the world, so it has a group for each version.
    coins.possible_for("0").size == 1 << (count - 5)
      and coins.groups_for("1").size == 27 << (count - 4)
  })

  check("a question about their versions", () => {
    coins.ask(:knows("2", :knows("0", :fact("4")))).doubts[0].world_shown == [0, 0, 0]
  })

  check("a round that removes versions", () => {
    coins.repeat_round([:knows("0", :fact("4"))]) == 1
      and coins.groups_for("1").size == 9 << (count - 4)
  })
}

// It takes 2n - 4 phone calls for n gossips to share all that they know.
fn gossip(count: Int) {
  names = List.filled_by(count, coin => "{coin}")
  calls = phone_calls(names)
  goal = all_know_the_coins(names)
  check("a plan for {count} gossips", () => {
    gossips_named(names).plan_with_tellings(calls, goal)?.size == 2 * count - 4
  })
}

fn main() {
  muddy_children(20)
  long_chains()
  many_states(15)
  few_worlds_left()
  many_listeners(20)
  gossip(5)
}
