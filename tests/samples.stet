// What several tests share, which is mostly the situations that they start from. This isn't a
// .tests file, since the programs in test/ and slow/ use it too.

import knows { Offer, Situation, Statement, Topic }

pub const first: Statement = :fact("first is heads")
pub const second: Statement = :fact("second is heads")

// Ann sees the first of two coins, Bo sees the second, and Cy sees nothing.
pub fn two_coins(actual: Str = "HH") -> Situation<Text> {
  var coins = Situation<Text>.new(["HH", "HT", "TH", "TT"], actual)
  coins.add_agent("Ann", world => world[0])
  coins.add_agent("Bo", world => world[1])
  coins.add_agent("Cy", _ => 0)
  coins.add_fact("first is heads", world => world[0] == 'H')
  coins.add_fact("second is heads", world => world[1] == 'H')
  coins.add_variable("both coins", world => world)
  coins
}

pub const holds_a: Statement = :fact("Bo holds a")
pub const holds_b: Statement = :fact("Bo holds b")
pub const holds_c: Statement = :fact("Bo holds c")

// Bo holds two of four cards, and sees them. Ann and Cy see nothing.
pub fn two_cards(hands: [Text] = ["ab", "ac", "ad", "bc", "bd", "cd"]) -> Situation<Text> {
  var cards = Situation<Text>.new(hands, "ab")
  cards.add_agent("Ann", _ => 0)
  cards.add_agent("Bo", hand => hand)
  cards.add_agent("Cy", _ => 0)
  for card in "abcd".bytes {
    cards.add_fact("Bo holds {Char(card)}", hand => hand.has(card))
  }

  cards.add_variable("Bo's hand", hand => hand)
  cards
}

pub fn numbers_below(count: Size, actual: Int) -> Situation<Int> {
  Situation<Int>.new(List.filled_by(count, n => n), actual)
}

// Each world is linked only to its neighbors, so a doubt moves one world along at each level, and
// chains of doubt and plans are very long. The last world is actual.
pub fn line_of(count: Size) -> Situation<Int> {
  var line = numbers_below(count, actual: count - 1)
  line.add_agent("Ann", n => n / 2)
  line.add_agent("Bo", n => (n + 1) / 2)
  line.add_fact("positive", n => n > 0)
  line.add_fact("last", n => n == count - 1)
  line.add_variable("n", n => n)
  line
}

// Bo knows the statement, Ann knows that he does, and so on, for this many levels.
pub fn known_in_turn(levels: Int, take statement: Statement) -> Statement {
  var nested = statement
  for level in 0..levels {
    nested = :knows(if level % 2 == 0 { "Bo" } else { "Ann" }, nested)
  }

  nested
}

// Each gossip sees one coin, and they're all heads. A gossip's name is also the fact that its coin
// is heads.
pub fn gossips_named(names: [Text]) -> Situation<Int> {
  var gossips = numbers_below(1 << names.size, actual: (1 << names.size) - 1)
  for coin, name in names {
    gossips.add_agent(name, heads => heads & (1 << coin))
    gossips.add_fact(name, heads => (heads & (1 << coin)) != 0)
  }

  gossips.add_variable("all the coins", heads => heads)
  gossips
}

// There's a call for each two gossips, in which they share all that they know.
pub fn phone_calls(names: [Text]) -> List<Offer> {
  var calls = List<Offer>()
  for at, caller in names {
    for other in names[at + 1..] {
      pair: List<Text> = [caller, other]
      topics = pair.flat_map(agent => names.map(coin => Topic.whether(:knows(agent, :fact(coin)))))
      calls.push(:tell(pair, topics))
    }
  }

  calls
}

pub fn all_know_the_coins(names: [Text]) -> Statement {
  :all(names.map(name => Statement.knows_value(name, "all the coins")))
}

// README.md's rule for the most memory that a search takes.
pub fn search_bytes_by_rule(worlds: Int, listeners: Int, max_states: Int) -> Int {
  max_states * (listeners + 1) * (300 + 12 * worlds)
}
