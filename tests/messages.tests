// Private messages, as a program that imports the package sees them.

import knows { FalseAnnouncement, Situation, Statement, Topic }

const first: Statement = :fact("the first coin is heads")
const second: Statement = :fact("the second coin is heads")
const some_head: Statement = :any([first, second])

// Ann sees the first coin, Bo sees the second, and Cy sees nothing.
fn two_coins() -> Situation<Text> {
  var coins = Situation<Text>.new(["HH", "HT", "TH", "TT"], "HH")
  coins.add_agent("Ann", world => world[0])
  coins.add_agent("Bo", world => world[1])
  coins.add_agent("Cy", _ => 0)
  coins.add_fact("the first coin is heads", world => world[0] == 'H')
  coins.add_fact("the second coin is heads", world => world[1] == 'H')
  coins.add_variable("both coins", world => world)
  coins
}

// The remaining worlds, and how Ann, Bo and Cy each group them.
fn outline(situation: Situation<Text>) -> (List<Text>, List<List<List<Text>>>) {
  (situation.remaining(), ["Ann", "Bo", "Cy"].map(agent => situation.groups_for(agent)))
}

test "only a listener hears the answer, but everyone knows that it was told" {
  var coins = two_coins()
  coins.tell(["Ann"], [:whether(second)])
  expect coins.remaining() == ["HH", "HT", "TH", "TT"]
  expect coins.possible_for("Ann") == ["HH"]
  expect coins.ask(
    :common_knowledge(["Ann", "Bo", "Cy"], :knows_value("Ann", "both coins"))
  ).is_true

  answer = coins.ask(:knows_whether("Cy", second))
  expect not answer.is_true and answer.doubts.map(doubt => doubt.world) == ["HT"]
}

test "nothing said later alters what was heard, and a new agent was an onlooker" {
  var coins = two_coins()
  coins.tell(["Cy"], [:whether(:knows("Ann", some_head))])
  coins.announce(some_head)
  coins.add_agent("Di", _ => 0)
  expect coins.possible_for("Cy") == ["HH", "HT"]
  expect coins.possible_for("Di") == ["HH", "HT", "TH"]
}

test "a telling's answers are all judged just before it" {
  var coins = two_coins()

  // Once Ann has heard the first answer, the second would give away the first coin.
  coins.tell(["Ann", "Cy"], [:whether(second), :whether(:knows("Ann", :all([first, second])))])
  expect coins.possible_for("Cy") == ["HH", "TH"]
}

test "tellings add up, and a value can be told" {
  var coins = two_coins()
  coins.tell(["Cy", "Cy"], [:whether(first)])
  coins.tell(["Cy"], [:whether(some_head)])
  expect coins.groups_for("Cy") == [["HH", "HT"], ["TH"], ["TT"]]
  coins.tell(["Bo"], [:value("both coins")])
  expect coins.groups_for("Bo") == [["HH"], ["HT"], ["TH"], ["TT"]]
}

test "a telling with no listeners or no topics changes nothing" {
  var coins = two_coins()
  coins.tell([], [:value("both coins")])
  coins.tell(["Ann", "Cy"], [])
  expect outline(coins) == outline(two_coins())
}

test "a telling with a misspelled name is refused, and changes nothing" {
  var coins = two_coins()
  all: Topic = :value("both coins")
  expect coins.tell(["Ann", "Zed"], [all, :value("dice")]) fails :agent("Zed")
  expect coins.tell(["Zed"], []) fails :agent("Zed")
  expect coins.tell(["Ann"], [all, :value("dice")]) fails :variable("dice")
  expect coins.tell([], [:whether(:fact("rain"))]) fails :fact("rain")
  expect outline(coins) == outline(two_coins())
}

test "an offer is carried out, or refused, as its announcement or telling would be" {
  var coins = two_coins()
  expect coins.carry_out(:announce(:not(first))) fails FalseAnnouncement {}
  expect coins.carry_out(:tell(["Cy", "Zed"], [:whether(first)])) fails :agent("Zed")
  expect outline(coins) == outline(two_coins())

  coins.carry_out(:announce(some_head))
  coins.carry_out(:tell(["Cy"], [:whether(:not(first))]))
  expect coins.groups_for("Cy") == [["HH", "HT"], ["TH"]]
}
