// Private messages, as a program that imports the package sees them.

import knows {
  Answer, Doubt, FalseAnnouncement, FalseShowing, GaveUp, Link, Offer, PositionNotListed, Situation,
  Statement, Topic,
}
import ./samples { first, holds_a, holds_b, holds_c, second, two_cards, two_coins }

const some_head: Statement = :any([first, second])

// The remaining worlds, and how Ann, Bo and Cy each group them.
fn outline(situation: Situation<Text>) -> (List<Text>, List<List<List<Text>>>) {
  (situation.remaining(), ["Ann", "Bo", "Cy"].map(agent => situation.groups_for(agent)))
}

test "only a listener hears the answer, but everyone knows that it was told" {
  var coins = two_coins()
  coins.tell(["Ann"], [:whether(second)])
  expect coins.remaining() == ["HH", "HT", "TH", "TT"]
  expect coins.possible_for("Ann") == ["HH"]
  expect coins.ask(
    :common_knowledge(["Ann", "Bo", "Cy"], :knows_value("Ann", "both coins"))
  ).is_true

  answer = coins.ask(:knows_whether("Cy", second))
  expect not answer.is_true and answer.doubts.map(doubt => doubt.world) == ["HT"]
}

test "nothing said later alters what was heard, and a new agent was an onlooker" {
  var coins = two_coins()
  coins.tell(["Cy"], [:whether(:knows("Ann", some_head))])
  coins.announce(some_head)
  coins.add_agent("Di", _ => 0)
  expect coins.possible_for("Cy") == ["HH", "HT"]
  expect coins.possible_for("Di") == ["HH", "HT", "TH"]
}

test "a telling's answers are all judged just before it" {
  var coins = two_coins()

  // Once Ann has heard the first answer, the second would give away the first coin.
  coins.tell(["Ann", "Cy"], [:whether(second), :whether(:knows("Ann", :all([first, second])))])
  expect coins.possible_for("Cy") == ["HH", "TH"]
}

test "tellings add up, and a value can be told" {
  var coins = two_coins()
  coins.tell(["Cy", "Cy"], [:whether(first)])
  coins.tell(["Cy"], [:whether(some_head)])
  expect coins.groups_for("Cy") == [["HH", "HT"], ["TH"], ["TT"]]
  coins.tell(["Bo"], [:value("both coins")])
  expect coins.groups_for("Bo") == [["HH"], ["HT"], ["TH"], ["TT"]]
}

test "a telling with no listeners or no topics changes nothing" {
  var coins = two_coins()
  coins.tell([], [:value("both coins")])
  coins.tell(["Ann", "Cy"], [])
  expect outline(coins) == outline(two_coins())
}

test "a telling with a misspelled name is refused, and changes nothing" {
  var coins = two_coins()
  all: Topic = :value("both coins")
  expect coins.tell(["Ann", "Zed"], [all, :value("dice")]) fails :agent("Zed")
  expect coins.tell(["Zed"], []) fails :agent("Zed")
  expect coins.tell(["Ann"], [all, :value("dice")]) fails :variable("dice")
  expect coins.tell([], [:whether(:fact("rain"))]) fails :fact("rain")
  expect outline(coins) == outline(two_coins())
}

test "an offer is carried out, or refused, as its announcement or telling would be" {
  var coins = two_coins()
  expect coins.carry_out(:announce(:not(first))) fails FalseAnnouncement {}
  expect coins.carry_out(:tell(["Cy", "Zed"], [:whether(first)])) fails :agent("Zed")
  expect outline(coins) == outline(two_coins())

  coins.carry_out(:announce(some_head))
  coins.carry_out(:tell(["Cy"], [:whether(:not(first))]))
  expect coins.groups_for("Cy") == [["HH", "HT"], ["TH"]]
}

test "a plan can tell one agent, and keep the secret from another" {
  coins = two_coins()
  offers: List<Offer> = [
    :announce(second),
    :tell(["Bo"], [:whether(second)]),
    :tell(["Cy"], [:whether(second)]),
    :tell(["Ann"], [:whether(second)]),
  ]

  goal: Statement = :all([:knows_value("Ann", "both coins"), :not(:knows_whether("Cy", second))])
  expect coins.plan_with_tellings(offers, goal) == [3]
  expect coins.plan_with_tellings(offers[..3], goal) is none

  // Telling Bo changes nothing, so it doesn't count.
  expect coins.plan_with_tellings(offers, goal, max_states: 3) == [3]
  expect coins.plan_with_tellings(offers, goal, max_states: 2) fails GaveUp {
    max_states: 2,
    steps_ruled_out: 0,
  }
}

test "a state counts once, even if only one way to it has a telling" {
  // Announcing the first coin leaves the same state, whether or not Cy was told it before.
  offers: List<Offer> = [:tell(["Cy"], [:whether(first)]), :announce(first)]
  expect two_coins().plan_with_tellings(offers, :any([]), max_states: 2) is none
  expect two_coins().plan_with_tellings(offers, :any([]), max_states: 1) fails GaveUp { .. }
}

test "a plan can repeat a telling, whose answer is news the second time" {
  offers: List<Offer> = [
    :tell(["Cy"], [:whether(:knows("Ann", some_head))]),
    :tell(["Ann"], [:whether(second)]),
  ]

  coins = two_coins(actual: "TH")
  expect coins.plan_with_tellings(offers, :knows("Cy", :all([:not(first), second]))) == [0, 1, 0]
}

test "either kind of search builds on earlier tellings" {
  var coins = two_coins()
  coins.tell(["Cy"], [:whether(first)])
  goal: Statement = :knows_value("Cy", "both coins")
  expect coins.plan([first, second], goal) == [1]
  expect coins.plan_with_tellings([:tell(["Cy"], [:whether(second)])], goal) == [0]
  expect coins.plan_with_tellings([:tell(["Cy"], [:whether(first)])], goal, max_states: 0) is none
}

test "after a telling, both kinds of search count the same states" {
  var coins = two_coins()
  coins.tell(["Cy"], [:whether(first)])
  said: List<Statement> = [:all([]), first, second]
  offers = said.map(statement => Offer.announce(statement))
  goal: Statement = :all([:knows("Bo", first), :knows("Cy", second)])
  expect coins.plan(said, goal, max_states: 3) == [1, 2]
  expect coins.plan_with_tellings(offers, goal, max_states: 3) == [1, 2]

  expect coins.plan(said, goal, max_states: 2) fails GaveUp { max_states: 2, steps_ruled_out: 1 }
  expect coins.plan_with_tellings(offers, goal, max_states: 2) fails GaveUp {
    max_states: 2,
    steps_ruled_out: 1,
  }
}

test "of several misspelled names, a search reports its goal's, and a showing its listener's" {
  var coins = two_coins()
  rain: Statement = :fact("rain")
  expect coins.plan([rain], :knows("Zed", first)) fails :agent("Zed")
  expect coins.plan_with_tellings([:announce(rain)], :knows("Zed", first)) fails :agent("Zed")
  expect coins.plan_with_tellings([:tell(["Yan"], [])], rain) fails :fact("rain")
  expect coins.show(["Zed"], [rain], 5) fails :agent("Zed")
}

test "a plan refuses a misspelled name in a telling that it wouldn't need" {
  expect two_coins().plan_with_tellings([:tell(["Zed"], [])], first) fails :agent("Zed")
  expect two_coins().plan_with_tellings([:tell([], [:value("dice")])], first) fails :variable(
    "dice"
  )
}

test "listeners learn which statement was shown, and others only that one was" {
  var cards = two_cards()
  position = each(0, 1)
  cards.show(["Ann", "Bo"], [holds_a, holds_b], position)
  expect cards.actual_world() == "ab"
  expect cards.remaining() == ["ab", "ac", "ad", "bc", "bd"]
  expect cards.possible_for("Cy") == ["ab", "ac", "ad", "bc", "bd"]

  groups: List<List<Text>> = [["ab", "ac", "ad"], ["ab", "bc", "bd"]]
  expect cards.groups_for("Ann") == groups and cards.possible_for("Ann") == groups[position]

  // Bo can tell the two versions of ab apart.
  expect cards.groups_for("Bo") == [["ab"], ["ab"], ["ac"], ["ad"], ["bc"], ["bd"]]
}

test "whoever shows a card doesn't know which was seen, unless they're a listener too" {
  question: Statement = :knows("Bo", :knows("Ann", holds_a))
  var to_ann = two_cards(), to_both = two_cards()
  to_ann.show(["Ann"], [holds_a, holds_b], 0)
  answer = to_ann.ask(question)
  expect not answer.is_true
  expect answer.doubts.map(doubt => (doubt.from, doubt.from_shown, doubt.world, doubt.world_shown))
    == [("ab", [0], "ab", [1]), ("ab", [1], "bc", [1])]

  to_both.show(["Ann", "Bo"], [holds_a, holds_b], 0)
  expect to_both.ask(question) == Answer { is_true: true, doubts: [] }
}

test "knowledge, plans and announcements treat each version as a world" {
  var cards = two_cards()
  cards.show(["Ann", "Bo"], [holds_a, holds_b], 1)
  cards.tell(["Cy"], [:value("Bo's hand")])
  ann_knows: Statement = :knows("Ann", holds_b)
  expect cards.possible_for("Cy") == ["ab"]
  expect not cards.ask(:knows_whether("Cy", ann_knows)).is_true
  expect cards.plan_with_tellings([:announce(ann_knows)], :knows("Cy", ann_knows)) == [0]
  expect cards.plan([ann_knows], :knows("Cy", ann_knows)) == [0]

  cards.announce(ann_knows)
  expect cards.groups_for("Ann") == [["ab", "bc", "bd"]]
}

test "a refused showing changes nothing, and a misspelled name is reported first" {
  var cards = two_cards()
  named: List<Statement> = [holds_a, holds_c]
  expect cards.show(["Ann"], named, 1) fails FalseShowing {}
  expect cards.show(["Ann"], named, 2) fails PositionNotListed { position: 2 }
  expect cards.show(["Ann"], named, -1) fails PositionNotListed { position: -1 }
  expect cards.show(["Ann"], [], 0) fails PositionNotListed { position: 0 }
  expect cards.show(["Ann", "Zed"], named, each(0, 1, 2)) fails :agent("Zed")
  expect cards.show(["Ann"], [holds_a, :fact("rain")], each(0, 2)) fails :fact("rain")
  expect cards.tell(["Ann", "Zed"], [:value("Bo's hand")]) fails :agent("Zed")
  expect cards.possible_for("Ann") == ["ab", "ac", "ad", "bc", "bd", "cd"]
  expect outline(cards) == outline(two_cards())
}

test "a name that's added after a showing is the same in all versions of a world" {
  var cards = two_cards()
  cards.show(["Ann", "Bo"], [holds_b, holds_c], 0)
  cards.add_agent("Di", hand => hand[0])
  cards.add_fact("the cards are neighbors", hand => hand[1] - hand[0] == 1)
  cards.add_variable("the low card", hand => hand[0])
  expect cards.groups_for("Di") == [["ab", "ac"], ["bc", "bd"], ["cd"]]
  expect cards.ask(:knows_value("Di", "the low card")).is_true
  cards.announce(:fact("the cards are neighbors"))
  expect cards.groups_for("Ann") == [["ab", "bc"], ["bc", "cd"]]
}

test "a world that was listed twice is still listed twice after a showing" {
  var cards = two_cards(["ab", "ab", "cd", "ac"])
  cards.show([], [holds_a, holds_b, holds_a], 2)
  expect cards.remaining() == ["ab", "ab", "ac"]
  expect cards.groups_for("Bo") == [["ab", "ab"], ["ac"]]
}

test "a doubt says which position was shown in each of its worlds" {
  var cards = two_cards()
  cards.show(["Ann", "Bo"], [holds_a, holds_b], 1)
  ann_knows_a: Statement = :knows_whether("Ann", holds_a)
  answer = cards.ask(ann_knows_a)
  expect not answer.is_true
  expect answer.doubts == [
    Doubt<Text> {
      statement: ann_knows_a,
      from: "ab",
      from_shown: [1],
      world: "bc",
      world_shown: [1],
    },
  ]

  // Another version of the actual world can be the doubt.
  cards.tell(["Cy"], [:value("Bo's hand")])
  doubt = cards.ask(:knows_whether("Cy", :knows("Ann", holds_b))).doubts[0]
  expect (doubt.from, doubt.from_shown) == ("ab", [1])
  expect (doubt.world, doubt.world_shown) == ("ab", [0])
  expect "{doubt}"
    == "given ab with position 1 shown, Cy doesn't know whether Ann knows that Bo holds b, "
      + "as it could be ab with position 0 shown"
}

test "versions go by their world, and then by the position at each showing in turn" {
  var cards = two_cards()
  cards.show(["Ann", "Bo"], [holds_a, holds_b], 1)
  cards.show(["Ann", "Bo"], [holds_a, holds_b], 1)

  // Ann would know in ab after 0 then 1, and after 1 then 0.
  doubt = cards.ask(:knows_whether("Cy", :knows_value("Ann", "Bo's hand"))).doubts[0]
  expect (doubt.from_shown, doubt.world, doubt.world_shown) == ([1, 1], "ab", [0, 1])
  expect "{doubt}".ends_with(", as it could be ab with positions 0 then 1 shown")
}

test "a chain says which position was shown in each of its worlds" {
  var cards = two_cards()
  cards.show(["Ann", "Bo"], [holds_a, holds_b], 1)
  cards.tell(["Cy"], [:value("Bo's hand")])
  doubt = cards.ask(:common_knowledge(["Ann", "Cy"], holds_b)).doubts[0]
  expect doubt.chain == [
    Link<Text> { agent: "Cy", world: "ab", shown: [0] },
    Link<Text> { agent: "Ann", world: "ac", shown: [0] },
  ]

  expect "{doubt}".ends_with(
    ", as Cy thinks it could be ab with position 0 shown, where Ann thinks it could be ac with position 0 shown"
  )
}
