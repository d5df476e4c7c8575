// Runs each call on large situations, checks its answer, and prints how long it took.

import knows { Situation, Statement }

fn check<E>(what: Str, is_right: fn() -> Bool fails E) fails E {
  start = Clock.monotonic()
  if not is_right() { panic("wrong answer: {what}") }
  Console.print("{what}: {(Clock.monotonic() - start).ms()} ms")
}

fn numbers_below(count: Size, actual: Int) -> Situation<Int> {
  Situation<Int>.new(List.filled_by(count, n => n), actual)
}

// There are many worlds and many agents.
fn muddy_children(count: Int) {
  var children = numbers_below(1 << count, (1 << count) - 1)
  names = List.filled_by(count, child => "child {child}")
  for child, name in names {
    children.add_agent(name, mud => mud & ~(1 << child))
    children.add_fact(name, mud => (mud & (1 << child)) != 0)
  }

  children.add_fact("someone is muddy", mud => mud != 0)
  hint: Statement = :fact("someone is muddy")
  who_knows = names.map(name => Statement.knows_whether(name, :fact(name)))
  nobody_knows: Statement = :not(:any(who_knows))

  check("{count} children, ask", () => children.ask(nobody_knows).doubts.size == count)
  check("{count} children, common knowledge", () => {
    children.ask(:common_knowledge(names, hint)).doubts[0].chain.size == count
  })

  check("{count} children, groups", () => children.groups_for(names[0]).size == 1 << (count - 1))
  check(
    "{count} children, plan",
    () => children.plan([nobody_knows, hint], :all(who_knows))?.size == count,
  )
  children.announce(hint)
  check("{count} children, possible", () => children.possible_for(names[0]).size == 2)
}

// Each world is linked only to its neighbors, so chains of doubt and plans are very long.
fn line_of(count: Size) -> Situation<Int> {
  var line = numbers_below(count, count - 1)
  line.add_agent("Ann", n => n / 2)
  line.add_agent("Bo", n => (n + 1) / 2)
  line.add_fact("positive", n => n > 0)
  line.add_fact("last", n => n == count - 1)
  line.add_variable("n", n => n)
  line
}

fn long_chains() {
  positive: Statement = :fact("positive")
  check("a chain through a million worlds", () => {
    line_of(1_000_000).ask(:common_knowledge(["Ann", "Bo"], positive)).doubts[0].chain.size
      == 999_999
  })

  check("a question 1,000 levels deep", () => {
    var nested = positive
    for depth in 0..1000 {
      nested = :knows(if depth % 2 == 0 { "Bo" } else { "Ann" }, nested)
    }

    line_of(1000).ask(nested).doubts.size == 1000
  })

  check("a plan of 9,999 steps", () => {
    is_unsure: Statement = :not(:any([:knows_value("Ann", "n"), :knows_value("Bo", "n")]))
    line_of(10_000).plan([:any([is_unsure, :fact("last")])], :knows_value("Ann", "n"))?.size == 9999
  })
}

// Every subset of the offers is a state of its own, and the goal needs them all.
fn many_states(count: Int) {
  var switches = numbers_below(1 << count, 0)
  switches.add_agent("Ann", _ => 0)
  switches.add_variable("all", world => world)
  for bit in 0..count {
    switches.add_fact("{bit} is off", world => (world & (1 << bit)) == 0)
  }

  offers = List.filled_by(count, bit => Statement.fact("{bit} is off"))
  check(
    "a search through 2^{count} states",
    () => switches.plan(offers, :knows_value("Ann", "all"))?.size == count,
  )

  check("the same, with a limit that's just enough", () => {
    switches.plan(offers, :knows_value("Ann", "all"), max_states: (1 << count) - 1)?.size == count
  })
}

// Times a search through the 2^13 sets of 14 worlds, which are all that remain of `count`.
fn time_among_few(count: Size) -> Duration {
  var numbers = numbers_below(count, 0)
  numbers.add_agent("Ann", n => n)
  numbers.add_fact("small", n => n < 14)
  for other in 1..14 { numbers.add_fact("not {other}", n => n != other) }
  numbers.announce(:fact("small"))

  offers = List.filled_by(13, at => Statement.common_knowledge(["Ann"], :fact("not {at + 1}")))
  start = Clock.monotonic()
  if numbers.plan(offers, :any([])) is not none { panic("found a plan for a false goal") }
  Clock.monotonic() - start
}

// The margin is wide, so that a busy machine doesn't fail this.
fn few_worlds_left() {
  check("a search isn't slowed by a million removed worlds", () => {
    time_among_few(1_000_000) < time_among_few(14) * 20 + 1s
  })
}

fn main() {
  muddy_children(20)
  long_chains()
  many_states(15)
  few_worlds_left()
}
