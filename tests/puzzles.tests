// Published puzzles, whose answers don't come from this package.

import knows { Situation, Statement }
import ./samples { all_know_the_coins, gossips_named, phone_calls }

test "Cheryl's birthday is July 16" {
  dates = [
    ("May", 15),
    ("May", 16),
    ("May", 19),
    ("June", 17),
    ("June", 18),
    ("July", 14),
    ("July", 16),
    ("August", 14),
    ("August", 15),
    ("August", 17),
  ]

  var puzzle =
    Situation<(Text, Int)>.new(dates.map(((month, day)) => (Text(month), day)), ("July", 16))
  puzzle.add_agent("Albert", date => date.0)
  puzzle.add_agent("Bernard", date => date.1)
  puzzle.add_variable("the date", date => date)
  albert_knows: Statement = :knows_value("Albert", "the date")
  bernard_knows: Statement = :knows_value("Bernard", "the date")

  puzzle.announce(:all([:not(albert_knows), :knows("Albert", :not(bernard_knows))]))
  expect puzzle.remaining().all(date => date.0 == "July" or date.0 == "August")
  puzzle.announce(bernard_knows)
  expect puzzle.remaining() == [("July", 16), ("August", 15), ("August", 17)]
  puzzle.announce(albert_knows)
  expect puzzle.remaining() == [("July", 16)]
}

test "in Freudenthal's sum and product puzzle, the numbers are 4 and 13" {
  var pairs = List<(Int, Int)>()
  for x in 2..100 {
    for y in x + 1..=100 - x { pairs.push((x, y)) }
  }

  var puzzle = Situation<(Int, Int)>.new(pairs, (4, 13))
  puzzle.add_agent("Sam", ((x, y)) => x + y)
  puzzle.add_agent("Pat", ((x, y)) => x * y)
  puzzle.add_variable("the numbers", pair => pair)

  puzzle.announce(:knows("Sam", :not(:knows_value("Pat", "the numbers"))))
  sums = puzzle.groups_for("Sam").map(group => group[0].0 + group[0].1)
  expect sums == [11, 17, 23, 27, 29, 35, 37, 41, 47, 53]
  puzzle.announce(:knows_value("Pat", "the numbers"))
  puzzle.announce(:knows_value("Sam", "the numbers"))
  expect puzzle.remaining() == [(4, 13)]
}

test "no number of messages lets the two generals agree to attack" {
  // A world is how many messages arrived. Whoever sent the last one can't tell whether it did.
  var generals = Situation<Int>.new(List.filled_by(101, n => n), 100)
  generals.add_agent("North", arrived => arrived / 2)
  generals.add_agent("South", arrived => (arrived + 1) / 2)
  generals.add_fact("the order arrived", arrived => arrived > 0)

  answer = generals.ask(:common_knowledge(["North", "South"], :fact("the order arrived")))
  expect not answer.is_true
  expect answer.doubts.map(doubt => (doubt.world, doubt.chain.size)) == [(0, 100)]

  // Each message adds one more level of "knows that".
  var nested: Statement = :fact("the order arrived")
  for depth in 1..=100 {
    nested = :knows(if depth % 2 == 1 { "North" } else { "South" }, nested)
    expect generals.ask(nested).is_true == (depth < 100)
  }
}

test "k muddy children know after one hint and k - 1 rounds of nobody knowing" {
  muddy_count = each(1..=6)
  var children = Situation<Int>.new(List.filled_by(1 << 6, mud => mud), (1 << muddy_count) - 1)
  var who_knows = List<Statement>()
  for child in 0..6 {
    children.add_agent("child {child}", mud => mud & ~(1 << child))
    children.add_fact("{child} is muddy", mud => (mud & (1 << child)) != 0)
    who_knows.push(:knows_whether("child {child}", :fact("{child} is muddy")))
  }

  children.add_fact("someone is muddy", mud => mud != 0)
  nobody_knows: Statement = :not(:any(who_knows))
  goal: Statement = :all(who_knows[..muddy_count])
  expect children.plan([nobody_knows], goal) is none
  expect children.plan([nobody_knows, :fact("someone is muddy")], goal)
    == [1] + List<Size>.filled(muddy_count - 1, 0)
}

test "four gossips need four phone calls to share all their secrets" {
  names: List<Text> = ["A", "B", "C", "D"]
  var gossips = gossips_named(names)
  calls = phone_calls(names)
  goal = all_know_the_coins(names)
  plan = gossips.plan_with_tellings(calls, goal) else panic("expected a plan")
  expect plan == [0, 5, 1, 4]
  for step in plan {
    expect not gossips.ask(goal).is_true
    gossips.carry_out(calls[step])
  }

  expect gossips.ask(goal).is_true
}
