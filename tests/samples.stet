// The situations that several tests start from. This isn't a .tests file, since the programs in
// test/ and slow/ use it too.

import knows { Situation, Statement }

pub const first: Statement = :fact("first is heads")
pub const second: Statement = :fact("second is heads")

// Ann sees the first of two coins, Bo sees the second, and Cy sees nothing.
pub fn two_coins(actual: Str = "HH") -> Situation<Text> {
  var coins = Situation<Text>.new(["HH", "HT", "TH", "TT"], actual)
  coins.add_agent("Ann", world => world[0])
  coins.add_agent("Bo", world => world[1])
  coins.add_agent("Cy", _ => 0)
  coins.add_fact("first is heads", world => world[0] == 'H')
  coins.add_fact("second is heads", world => world[1] == 'H')
  coins.add_variable("both coins", world => world)
  coins
}

pub const holds_a: Statement = :fact("Bo holds a")
pub const holds_b: Statement = :fact("Bo holds b")
pub const holds_c: Statement = :fact("Bo holds c")

// Bo holds two of four cards, and sees them. Ann and Cy see nothing.
pub fn two_cards(hands: [Text] = ["ab", "ac", "ad", "bc", "bd", "cd"]) -> Situation<Text> {
  var cards = Situation<Text>.new(hands, "ab")
  cards.add_agent("Ann", _ => 0)
  cards.add_agent("Bo", hand => hand)
  cards.add_agent("Cy", _ => 0)
  for card in "abcd".bytes {
    cards.add_fact("Bo holds {Char(card)}", hand => hand.has(card))
  }

  cards.add_variable("Bo's hand", hand => hand)
  cards
}
