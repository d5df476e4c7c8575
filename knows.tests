import ./tests/samples { first, known_in_turn, line_of, second, two_coins }

test "an agent considers possible the worlds that look like the actual one" {
  coins = two_coins("HT")
  expect coins.actual_world() == "HT"
  expect coins.remaining() == ["HH", "HT", "TH", "TT"]
  expect coins.possible_for("Ann") == ["HH", "HT"]
  expect coins.possible_for("Bo") == ["HT", "TT"]
  expect coins.groups_for("Bo") == [["HH", "TH"], ["HT", "TT"]]
}

test "the actual world has to be one of the worlds" {
  expect two_coins("on edge") fails ActualNotListed {}
  expect Situation<Int>.new([], 0) fails ActualNotListed {}
}

test "NaN may be listed, but can't be the actual world" {
  nan = 0.0 / 0.0
  expect "{Situation<F64>.new([1.5, nan], 1.5).remaining()}" == "[1.5, NaN]"
  expect Situation<F64>.new([1.5, nan], nan) fails ActualNotListed {}
}

test "the actual world is the first that's equal to it, and bits tell floats apart" {
  var floats = Situation<F64>.new([0.0, -0.0, 0.0 / 0.0], -0.0)
  floats.add_agent("Ann", _ => 0)
  floats.add_agent("Bo", number => number.bits())
  floats.add_fact("under 1", number => number < 1.0)
  expect floats.actual_world().bits() == 0
  expect floats.groups_for("Bo").map(group => group.size) == [1, 1, 1]

  answer = floats.ask(:knows("Ann", :fact("under 1")))
  expect not answer.is_true and answer.doubts.map(doubt => doubt.world.is_nan()) == [true]
}

test "an agent can't be added twice, or used before it's added" {
  var coins = two_coins("HT")
  expect coins.add_agent("Ann", _ => 0) fails NameTaken { name: "Ann" }
  expect coins.possible_for("Ann") == ["HH", "HT"]
  expect coins.possible_for("Zed") fails :agent("Zed")
  expect coins.groups_for("Zed") fails :agent("Zed")
}

test "an agent, a fact and a variable can share a name, and be added after an announcement" {
  var coins = two_coins("TH")
  coins.announce(:not(:all([first, second])))
  coins.add_agent("match", world => world[0] == world[1])
  coins.add_fact("match", world => world == "TT")
  coins.add_variable("match", world => world[0])
  expect coins.groups_for("match") == [["HT", "TH"], ["TT"]]
  expect coins.ask(:knows("match", :not(:fact("match")))).is_true
  expect not coins.ask(:knows_value("match", "match")).is_true
  expect coins.ask(:knows_value("Ann", "match")).is_true
}

test "facts combine with not, all and any" {
  coins = two_coins("HT")
  expect coins.ask(first).is_true and not coins.ask(second).is_true
  expect coins.ask(:all([first, :not(second)])).is_true
  expect not coins.ask(:all([first, second])).is_true
  expect coins.ask(:any([second, first])).is_true
  expect coins.ask(:all([])).is_true and not coins.ask(:any([])).is_true
}

test "an agent knows only what's true in every world that it considers possible" {
  coins = two_coins("HT")
  expect coins.ask(:knows("Ann", first)).is_true
  expect not coins.ask(:knows("Bo", first)).is_true
  expect not coins.ask(:knows("Bo", :not(first))).is_true
}

test "questions can be nested" {
  coins = two_coins("HT")
  ann_knows_her_coin: Statement = :any([:knows("Ann", first), :knows("Ann", :not(first))])
  expect not coins.ask(:knows("Bo", :knows("Ann", first))).is_true
  expect coins.ask(:knows("Bo", ann_knows_her_coin)).is_true
  expect coins.ask(:knows("Ann", :not(:knows("Bo", first)))).is_true
}

test "a misspelled name is refused, even where it couldn't change the answer" {
  var coins = two_coins("HT")
  expect coins.ask(:any([first, :fact("frist")])) fails :fact("frist")
  expect coins.ask(:not(:knows("Zed", first))) fails :agent("Zed")
  expect coins.add_fact("first is heads", _ => false) fails NameTaken { name: "first is heads" }
  expect coins.ask(first).is_true
}

test "an announcement removes the worlds where it's false" {
  var coins = two_coins("HT")
  coins.announce(:any([first, second]))
  expect coins.remaining() == ["HH", "HT", "TH"]
  expect coins.possible_for("Bo") == ["HT"]
  expect coins.ask(:knows("Bo", first)).is_true
}

test "an admission of ignorance can teach someone else" {
  var coins = two_coins("HH")
  coins.announce(:any([first, second]))
  expect not coins.ask(:knows("Ann", second)).is_true
  coins.announce(:not(:knows("Bo", first)))
  expect coins.remaining() == ["HH", "TH"]
  expect coins.ask(:knows("Ann", second)).is_true
}

test "a false announcement is refused, and changes nothing" {
  var coins = two_coins("HT")
  expect coins.announce(second) fails FalseAnnouncement { .. }
  expect coins.announce(:knows("Bo", first)) fails FalseAnnouncement { .. }
  expect coins.announce(:knows("Zed", first)) fails :agent("Zed")
  expect coins.remaining() == ["HH", "HT", "TH", "TT"]
}

test "a true statement can become false by being said" {
  var coins = two_coins("HT")
  news: Statement = :all([first, :not(:knows("Bo", first))])
  coins.announce(news)
  expect coins.remaining() == ["HH", "HT"]
  expect coins.announce(news) fails FalseAnnouncement { .. }
}

test "an answer of doesn't know comes with a world that causes the doubt" {
  coins = two_coins("HT")
  bo_knows: Statement = :knows("Bo", first)
  doubt = Doubt<Text> { statement: bo_knows, from: "HT", world: "TT" }
  expect coins.ask(bo_knows) == Answer { is_true: false, doubts: [doubt] }
  expect coins.ask(:not(bo_knows)) == Answer { is_true: true, doubts: [doubt] }
  expect coins.ask(:knows("Ann", first)).doubts.is_empty()
}

test "when something isn't so, the actual world is the reason that nobody knows it" {
  expect two_coins("TT").ask(:knows("Ann", first)).doubts.map(doubt => doubt.world) == ["TT"]
}

test "a removed world is never given as a doubt" {
  var numbers = Situation<Int>.new([1, 2, 3], 3)
  numbers.add_agent("Ann", _ => 0)
  for n in 1..=3 { numbers.add_fact("{n}", world => world == n) }
  numbers.announce(:not(:fact("1")))
  expect numbers.ask(:knows("Ann", :fact("3"))).doubts.map(doubt => doubt.world) == [2]
}

test "a doubt's world is the first that will do, in the order given" {
  // Ann can rule out 15, and the last three would each make her doubt.
  var numbers = Situation<Int>.new([15, 2, 5, 7, 3], 2)
  numbers.add_agent("Ann", number => number / 10)
  numbers.add_fact("even", number => number % 2 == 0)
  numbers.add_variable("the number", number => number)

  question = each(
    Statement.knows("Ann", :fact("even")),
    Statement.knows_whether("Ann", :fact("even")),
    Statement.knows_value("Ann", "the number"),
  )

  expect numbers.ask(question).doubts.map(doubt => doubt.world) == [5]
}

// The worlds that each doubt in the answer leads from and to.
fn hops<W: Owned + Copy + Equal + Shown>(
  situation: Situation<W>,
  question: Statement,
) -> List<Text> {
  situation.ask(question).doubts.map(doubt => "{doubt.from}>{doubt.world}")
}

test "each doesn't know in a larger question has its own doubt" {
  coins = two_coins("HH")
  expect hops(coins, :any([:knows("Ann", second), :knows("Bo", first)])) == ["HH>HT", "HH>TH"]
  expect hops(coins, :knows("Ann", :knows("Bo", :any([first, second])))) == ["HH>HT", "HT>TT"]
  expect hops(coins, :knows("Ann", :not(:knows("Bo", first)))) == ["HH>TH"]
}

test "what's inside a doubt is explained in that doubt's world, and not in the actual one" {
  var coins = two_coins("HH")
  coins.announce(:any([first, second]))

  // Bo doesn't know, but he would in HT, which Ann can't rule out.
  bo_knows: Statement = :knows_value("Bo", "both coins")
  expect hops(coins, bo_knows) == ["HH>TH"]
  expect hops(coins, :knows_whether("Ann", bo_knows)) == ["HH>HT"]
  expect hops(coins, :knows("Ann", :not(bo_knows))) == ["HH>HT"]
}

// The worlds are 0 to 9, and each but the actual one has a fact that denies it.
fn ten_in_line() -> Situation<Int> {
  var line = line_of(10)
  for other in 0..9 { line.add_fact("it isn't {other}", n => n != other) }

  line
}

fn five_levels_about(number: Int) -> Statement { known_in_turn(5, :fact("it isn't {number}")) }

const down_to_3: List<Text> = ["9>8", "8>7", "7>6", "6>5", "5>4", "4>3"]

test "the deep parts of a list are explained, whichever comes first" {
  line = ten_in_line()
  parts = each([3, 2], [2, 3]).map(five_levels_about)
  expect not line.ask(:knows("Ann", :all(parts))).is_true
  expect hops(line, :knows("Ann", :all(parts))) == down_to_3
  expect line.ask(:knows("Ann", :any(parts))) == Answer { is_true: true, doubts: [] }
}

test "a deep question goes by what a listener was told" {
  var line = ten_in_line()
  question: Statement = :knows("Ann", five_levels_about(3))
  expect not line.ask(question).is_true and hops(line, question) == down_to_3

  line.tell(["Bo"], [:whether(:not(:fact("it isn't 5")))])
  expect line.ask(question) == Answer { is_true: true, doubts: [] }
}

test "an agent knows whether something is so if it knows either way" {
  coins = two_coins("TT")
  expect coins.ask(:knows_whether("Ann", first)).is_true
  expect coins.ask(:knows("Bo", :knows_whether("Ann", first))).is_true
  expect not coins.ask(:knows_whether("Ann", second)).is_true
  expect hops(coins, :knows_whether("Ann", second)) == ["TT>TH"]
}

test "an agent knows a value once every other value is ruled out" {
  var coins = two_coins("HT")
  expect hops(coins, :knows_value("Bo", "both coins")) == ["HT>TT"]
  coins.announce(first)
  expect coins.ask(:knows_value("Bo", "both coins")) == Answer { is_true: true, doubts: [] }
  expect not coins.ask(:knows_value("Ann", "both coins")).is_true
  expect coins.ask(:knows_value("Ann", "third coin")) fails :variable("third coin")
  expect coins.add_variable("both coins", _ => 0) fails NameTaken { name: "both coins" }
}

test "what everyone knows isn't common knowledge until it's announced" {
  var coins = two_coins("HH")
  some_heads: Statement = :any([first, second])
  is_common: Statement = :common_knowledge(["Ann", "Bo"], some_heads)
  expect coins.ask(:all([:knows("Ann", some_heads), :knows("Bo", some_heads)])).is_true

  [doubt] = coins.ask(is_common).doubts else panic("expected one doubt")
  expect doubt.world == "TT"
  expect doubt.chain == [Link { agent: "Bo", world: "TH" }, Link { agent: "Ann", world: "TT" }]

  coins.announce(some_heads)
  expect coins.ask(is_common) == Answer { is_true: true, doubts: [] }
  expect coins.ask(:common_knowledge(["Ann", "Zed"], first)) fails :agent("Zed")
}

test "common knowledge among one agent is its knowledge, and among none is truth" {
  coins = two_coins("HT")
  expect coins.ask(:common_knowledge(["Ann"], first)).is_true
  expect hops(coins, :common_knowledge(["Bo"], first)) == ["HT>TT"]
  expect coins.ask(:common_knowledge([], first)).is_true
  expect hops(coins, :common_knowledge([], second)) == ["HT>HT"]
}

test "a plan is a shortest series of true offers, and finding it changes nothing" {
  coins = two_coins("HH")
  goal: Statement = :all([:knows_value("Ann", "both coins"), :knows_value("Bo", "both coins")])
  expect coins.plan([:not(first), first, second], goal) == [1, 2]
  expect coins.plan([first, second, :all([first, second])], goal) == [2]
  expect coins.remaining().size == 4
}

test "a goal that's already true needs no steps, and one that's out of reach has no plan" {
  coins = two_coins("HH")
  expect coins.plan([], first) is some([])
  expect coins.plan([], :knows("Bo", first)) is none
  expect coins.plan([second, :not(first), :any([first, second])], :knows("Bo", first)) is none
}

test "a plan can keep a secret" {
  coins = two_coins("HH")
  goal: Statement = :all([:knows("Bo", first), :not(:knows("Ann", second))])
  expect coins.plan([:all([first, second]), first], goal) == [1]
}

test "a plan can use an offer that only becomes true along the way" {
  coins = two_coins("HT")
  offers: List<Statement> = [:knows("Bo", first), :any([first, second])]
  expect coins.plan(offers, :knows("Ann", :not(second))) == [1, 0]
}

test "a plan refuses a misspelled name, even in an offer that it wouldn't need" {
  coins = two_coins("HH")
  expect coins.plan([first, :fact("third")], first) fails :fact("third")
  expect coins.plan([], :knows("Zed", first)) fails :agent("Zed")
}

test "a search that reaches its limit gives up, and doesn't say that there's no plan" {
  coins = two_coins("HH")
  goal: Statement = :all([:knows("Bo", first), :knows("Ann", second)])
  expect coins.plan([first, second], goal, max_states: 3) == [0, 1]
  expect coins.plan([first, second], goal, max_states: 2) fails GaveUp {
    max_states: 2,
    steps_ruled_out: 1,
  }
}

test "a search gives up at the caller's limit, and no sooner" {
  // Each offer turns off one of ten switches, so they lead to 1,023 states.
  var switches = Situation<Int>.new(List.filled_by(1 << 10, world => world), 0)
  for bit in 0..10 {
    switches.add_fact("{bit} is off", world => (world & (1 << bit)) == 0)
  }

  switches.add_agent("Ann", _ => 0)
  offers = List.filled_by(10, bit => Statement.fact("{bit} is off"))
  goal: Statement = :knows("Ann", :all(offers))

  limit: Size = each(1023, 1_000_000, 1 << 56)
  expect switches.plan(offers, goal, limit) == [0, 1, 2, 3, 4, 5, 6, 7, 8, 9]
  expect switches.plan(offers, :any([]), limit) is none
  expect switches.plan(offers, goal, 1022) fails GaveUp { max_states: 1022, steps_ruled_out: 9 }
}

test "a state counts once, even if a longer series leads to it again" {
  var numbers = Situation<Int>.new([0, 1, 2, 3], 0)
  numbers.add_fact("below 3", number => number < 3)
  numbers.add_fact("below 2", number => number < 2)
  offers: List<Statement> = [:fact("below 3"), :fact("below 2")]
  expect numbers.plan(offers, :any([]), max_states: 2) is none
  expect numbers.plan(offers, :any([]), max_states: 1) fails GaveUp {
    max_states: 1,
    steps_ruled_out: 0,
  }
}

test "the starting state, false offers and old news don't count toward the limit" {
  coins = two_coins("HT")
  expect coins.plan([first], first, max_states: 0) is some([])
  expect coins.plan([second, :all([])], :knows("Bo", first), max_states: 0) is none
}

test "each failure says what went wrong" {
  expect "{ActualNotListed {}}" == "the actual world isn't one of the worlds"
  expect "{FalseAnnouncement {}}" == "the announcement is false in the actual world"
  expect "{FalseShowing {}}" == "the statement that's shown is false in the actual world"
  expect "{PositionNotListed { position: 2 }}" == "the showing has no statement at position 2"
  expect "{NameTaken { name: "Ann" }}" == "the name \"Ann\" is already in use"
  expect "{UnknownName.agent("Zed")}" == "there's no agent named \"Zed\""
  expect "{UnknownName.fact("rain")}" == "there's no fact named \"rain\""
  expect "{UnknownName.variable("age")}" == "there's no variable named \"age\""
  expect "{GaveUp { max_states: 9, steps_ruled_out: 2 }}"
    == "the search gave up at max_states = 9, and any plan has more than 2 steps"
}

test "a doubt can be printed" {
  coins = two_coins("HH")
  expect "{coins.ask(:knows("Bo", first)).doubts[0]}"
    == "given HH, Bo doesn't know that first is heads, as it could be TH"

  is_common: Statement = :common_knowledge(["Ann", "Bo"], :any([first, second]))
  expect "{coins.ask(is_common).doubts[0]}".ends_with(
    ", as Bo thinks it could be TH, where Ann thinks it could be TT"
  )
}
